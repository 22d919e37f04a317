// Where an organizer sees the changes that are waiting, and announces them.
import calls
import icons { Icon }
import widgets/dialog
import widgets/toasts
import ../../src/changes
import ../../src/meeting
import ./change_table { ChangeTable }
import ./layout { OrganizerLayout }

view WaitingScreen() at "/organize/changes" in OrganizerLayout {
  live waiting = await Server.changes.waiting()
  live overview = await Server.meeting.overview()
  live decision = calls.deciding_on(@waiting)

  fn announce() {
    detail = "Every member will be mailed, and can read them under Changes. This can't be undone."
    if await dialog.confirm("Announce these changes?", detail, accept: "Announce") {
      await Server.changes.announce(@decision.seen)
      toasts.show("The changes have been announced.", kind: :success)
    }
  }

  <title>"Waiting changes"</title>
  <header>
    <hgroup>
      <h1>"Waiting changes"</h1>
      <p>"How the timetable differs from the one that was first published or last announced."</p>
    </hgroup>
    if not @waiting.is_empty() and @overview.stage is :published {
      <button class="primary" on.click={await announce()}>
        <Icon name={icons.megaphone}/>"Announce {@waiting.size.with_noun("change", "changes")}"
      </button>
    }
  </header>
  if @waiting.is_empty() {
    <p class="empty">"No changes are waiting."</p>
  } else {
    if @overview.stage is not :published {
      <p class="alert">"Publish the timetable to announce these."</p>
    }
    <ChangeTable changes={@waiting} label="Waiting changes"/>
  }
}
