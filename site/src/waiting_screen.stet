// Where an organizer sees the changes that haven't been announced.
import ../../src/changes
import ./change_table { ChangeTable }
import ./layout { OrganizerLayout }

view WaitingScreen() at "/organize/changes" in OrganizerLayout {
  live waiting = await Server.changes.waiting()

  <title>"Waiting changes"</title>
  <header>
    <hgroup>
      <h1>"Waiting changes"</h1>
      <p>"How the timetable differs from the one that was first published or last announced."</p>
    </hgroup>
  </header>
  if @waiting.is_empty() {
    <p class="empty">"No changes are waiting."</p>
  } else {
    <ChangeTable changes={@waiting} label="Waiting changes"/>
  }
}
