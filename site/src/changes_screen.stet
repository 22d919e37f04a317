// The announcements of changes to the published timetable.
import icons { Icon }
import locale
import ../../src/announcements { Announcement }
import ./change_table { ChangeTable }
import ./layout { Shell }

view ChangesScreen() at "/changes" in Shell {
  live published = await Server.announcements.list()

  <title>"Changes"</title>
  <hgroup>
    <h1>"Changes"</h1>
    <p>"What the organizers have announced. The timetable and your route are always up to date."</p>
  </hgroup>
  if @published is some(all) {
    if all.is_empty() {
      <p class="empty">"No changes have been announced."</p>
    }
    for announcement in all { <Announced announcement={announcement}/> }
  } else {
    <p class="empty">"The timetable isn't published."</p>
  }
}

view Announced(announcement: Announcement) {
  live date = locale.date_time(announcement.at)

  <section class="day">
    <hgroup>
      <h2>"Announcement {announcement.number}"</h2>
      <p>{@date}</p>
    </hgroup>
    <ChangeTable changes={announcement.changes} label="Changes announced {@date}">
      view mark(talk_id) {
        if announcement.own.has(talk_id) {
          <span class="badge primary"><Icon name={icons.mic}/>"Your talk"</span>
        } else if announcement.wished.has(talk_id) {
          <span class="badge warning own-points"><Icon name={icons.star}/>"Your wish"</span>
        }
      }
    </ChangeTable>
  </section>
}
