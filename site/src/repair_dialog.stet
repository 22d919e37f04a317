// Where an organizer asks for a repair, sees what it would do, and accepts it.
import calls
import fields
import extra/data_table
import widgets/dialog
import ../../share/whereabouts { in_words }
import ../../src/changes { Change }
import ../../src/repairs { Repair }
import ../../src/timetable { Timetable }
import ./change_table { ChangeTable }
import ./days { slot_name, whereabouts_name }
import ./every_row { EveryRow }
import ./preview_form { PreviewForm }

data UnplacedRow { id: Text, title: Text, speaker: Text, announced: Text }

UnplacedRow is fields.Fields

const columns = [
  data_table.column("title", "Talk", sortable: false, cell_class: "wrap"),
  data_table.column("speaker", "Speaker", sortable: false, cell_class: "wrap"),
  data_table.column("announced", "Announced place", sortable: false, cell_class: "wrap"),
]

// If an unplaced talk has an announced place, a change from there is in `waiting`.
pub view RepairDialog(shown: Timetable, waiting: List<Change>, on.close) {
  live rows = shown.entries.filter(it => it.place is none).map(it => {
    announced = waiting.first_where(change => change.talk_id == it.talk.id)?.from
    UnplacedRow {
      id: it.talk.id,
      title: it.talk.details.title,
      speaker: it.talk.speaker,
      announced: in_words(announced, whereabouts_name),
    }
  })

  live table = data_table.table(@rows, row => row.id, columns, is_paged: false, selectable: true)
  live ticked = @table.selected_rows().map(row => row.id)
  var first_slot_id: Text = shown.all_slots.first()?.id else ""

  // It doesn't follow later changes, so what's accepted is what was read.
  var previewed: Repair? = none

  <dialog.Dialog class="repair-dialog" aria-label="Repair the timetable" on.close={on.close()}>
    if @previewed is some(repair) {
      <RepairPreview repair={repair} on.back={@previewed = none} on.close={on.close()}/>
    } else {
      <form on.submit={@previewed = await Server.repairs.preview(@ticked, @first_slot_id)}>
        <hgroup>
          <h2>"Repair the timetable"</h2>
          <p>
            "Tick the talks to fit in. Others only move if they must, and pinned ones never do."
          </p>
        </hgroup>
        <data_table.Table table={@table} label="Unplaced talks" empty="Every talk has a place.">
          view body() { <EveryRow table={@table}/> }
        </data_table.Table>
        <label>
          "First slot that it may touch"
          <select value={edit @first_slot_id}>
            for slot in shown.all_slots {
              <option value={slot.id}>{slot_name(slot.span)}</option>
            }
          </select>
        </label>
        <footer>
          <button type="button" on.click={on.close()}>"Cancel"</button>
          <button class="primary" disabled={@ticked.is_empty()}>"Show the moves"</button>
        </footer>
      </form>
    }
  </dialog.Dialog>
}

view RepairPreview(repair: Repair, on.back, on.close) {
  live decision = calls.deciding_on(repair)

  <PreviewForm
    heading="This repair makes {repair.moves.size.with_noun("move", "moves")}"
    done="The timetable has been repaired."
    can_accept={not repair.moves.is_empty()}
    on.accept={await Server.repairs.accept(@decision.seen)}
    on.back={on.back()}
    on.close={on.close()}
  >
    if not repair.moves.is_empty() { <ChangeTable changes={repair.moves} label="Moves"/> }
    if not repair.wont_fit.is_empty() {
      <div class="alert warning wont-fit">
        <ul>
          for talk in repair.wont_fit { <li>"“{talk.title}” won't fit."</li> }
        </ul>
      </div>
    }
  </PreviewForm>
}
