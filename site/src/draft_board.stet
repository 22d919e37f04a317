// The organizer's view of where the talks are.
import ../../src/drafts { Draft }
import ./grid { Grid, Tile }

pub view DraftBoard(draft: Draft) {
  live unplaced = draft.timetable.entries.filter(entry => entry.place is none)

  if not @unplaced.is_empty() {
    <section class="stack unplaced">
      <h2>"Unplaced talks"</h2>
      <div class="tiles">
        for entry in @unplaced key entry.talk.id { <Tile talk={entry.talk}/> }
      </div>
    </section>
  }
  <Grid shown={draft.timetable}>
    view spot(_, found) {
      if found is some(talk) { <Tile talk={talk}/> }
    }
  </Grid>
}
