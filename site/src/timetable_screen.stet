// The published timetable.
import icons { Icon }
import widgets/dialog
import ../../share/subject { Subject }
import ../../src/talks { Talk }
import ../../src/timetable { Entry, Timetable }
import ../../src/wishes
import ./days { place_name }
import ./grid { Grid, Tile }
import ./layout { Shell }
import ./talk_parts { SubjectBadge, byline }

view TimetableScreen() at "/timetable" in Shell {
  live published = await Server.timetable.published()
  live my_wishes = await Server.wishes.mine()
  live points = Map.of(@my_wishes, wish => (wish.talk_id, wish.points))

  <title>"Timetable"</title>
  <header>
    <hgroup>
      <h1>"Timetable"</h1>
      if @published is not none and not @my_wishes.is_empty() {
        <p class="own-points">"The stars are your own points, which only you can see."</p>
      }
    </hgroup>
    if @published is not none {
      <button on.click={Window.print()}><Icon name={icons.printer}/>"Print"</button>
    }
  </header>
  if @published is some(shown) {
    <Published shown={shown} points={@points}/>
  } else {
    <p class="empty">"The timetable hasn't been published yet."</p>
  }
}

view Published(shown: Timetable, points: Map<Text, Int>) {
  var open_id: Text? = none
  live unplaced = shown.entries.filter(entry => entry.place is none)

  <div class="chips">
    for subject in Subject.all if shown.entries.any(it => it.talk.details.subject == subject) {
      <SubjectBadge subject={subject}/>
    }
  </div>
  <Grid shown={shown}>
    view spot(_, found) {
      if found is some(talk) {
        <MarkedTile talk={talk} points={points.get(talk.id)} on.open={@open_id = talk.id}/>
      }
    }
    view printed(talk) { <MarkedTile talk={talk} points={none}/> }
  </Grid>
  if not @unplaced.is_empty() {
    <section class="stack unplaced">
      <hgroup>
        <h2>"Unplaced talks"</h2>
        <p>"These have no room and time yet. Points play no part in which talks are placed."</p>
      </hgroup>
      <div class="tiles">
        for entry in @unplaced key entry.talk.id {
          talk = entry.talk
          <MarkedTile talk={talk} points={points.get(talk.id)} on.open={@open_id = talk.id}/>
        }
      </div>
    </section>
  }
  if shown.entries.first_where(entry => entry.talk.id == @open_id) is some(entry) {
    <TalkDialog shown={shown} entry={entry} on.close={@open_id = none}/>
  }
}

// `points` are the reader's own.
view MarkedTile(talk: Talk, points: Int?, on.open) {
  <Tile talk={talk} on.click={on.open()}>
    if talk.is_mine {
      <span class="mark"><Icon name={icons.mic}/>"You"</span>
    } else if points is some(given) {
      <span class="mark own-points">
        <Icon name={icons.star} aria-label="Your points:"/>"{given}"
      </span>
    }
  </Tile>
}

view TalkDialog(shown: Timetable, entry: Entry, on.close) {
  live details = entry.talk.details

  <dialog.Dialog class="talk-dialog" aria-label={@details.title} on.close={on.close()}>
    <div class="stack">
      <h2>{@details.title}</h2>
      <p class="byline">
        <span>{byline(entry.talk)}</span><SubjectBadge subject={@details.subject}/>
      </p>
      <p class="whereabouts"><Icon name={icons.map_pin}/>{place_name(shown, entry.place)}</p>
      if not @details.abstract.is_blank() {
        <p class="abstract">{@details.abstract}</p>
      }
      <div class="row"><button class="end" on.click={on.close()}>"Close"</button></div>
    </div>
  </dialog.Dialog>
}
