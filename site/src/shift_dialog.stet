// Where an organizer asks to shift the rest of a day, sees the new times, and accepts them.
import calls
import fields
import extra/data_table
import widgets/dialog
import ../../src/shifts { Request, Shift }
import ../../src/slots { Slot }
import ./days { day_name, slot_name }
import ./every_row { EveryRow }
import ./layout { Field }
import ./preview_form { PreviewForm }

data MoveRow { id: Text, from: Text, to: Text }

MoveRow is fields.Fields

const columns = [
  data_table.column("from", "Old times", sortable: false),
  data_table.column("to", "New times", sortable: false),
]

pub view ShiftDialog(all_slots: [Slot], on.close) {
  // The form starts from this, so Back keeps what was chosen.
  var asked = Request { slot_id: all_slots.first()?.id else "", minutes: 15, direction: :later }

  // It doesn't follow later changes, so what's accepted is what was read.
  var previewed: Shift? = none

  fn preview(request: Request) {
    @previewed = await Server.shifts.preview(request)
    @asked = request
  }

  <dialog.Dialog class="shift-dialog" aria-label="Shift the rest of a day" on.close={on.close()}>
    if @previewed is some(shift) {
      <ShiftPreview shift={shift} on.back={@previewed = none} on.close={on.close()}/>
    } else {
      <form on.submit={await preview(form)}>
        <hgroup>
          <h2>"Shift the rest of a day"</h2>
          <p>"The later slots of that day move too, and talks go with their slots."</p>
        </hgroup>
        <label>
          "First slot to shift"
          <select name="slot_id" value={@asked.slot_id}>
            for slot in all_slots {
              <option value={slot.id}>{slot_name(slot.span)}</option>
            }
          </select>
        </label>
        <div class="fields top-aligned">
          <Field label="Minutes" name="minutes" type="number" value="{@asked.minutes}" required/>
          <label>
            "Later or earlier"
            <select name="direction" value={@asked.direction.name}>
              <option value="later">"Later"</option>
              <option value="earlier">"Earlier"</option>
            </select>
          </label>
        </div>
        <footer>
          <button type="button" on.click={on.close()}>"Cancel"</button>
          <button class="primary">"Show the new times"</button>
        </footer>
      </form>
    }
  </dialog.Dialog>
}

view ShiftPreview(shift: Shift, on.back, on.close) {
  live decision = calls.deciding_on(shift)
  live rows = shift.moves.map(it => {
    MoveRow { id: it.slot_id, from: it.from.hours(), to: it.to.hours() }
  })

  live table = data_table.table(@rows, row => row.id, columns, is_paged: false)
  live minutes = shift.request.minutes.with_noun("minute", "minutes")

  <PreviewForm
    heading="{@minutes} {shift.request.direction.name} on {day_name(shift.moves[0].from.day)}"
    done="The slots have been shifted."
    on.accept={await Server.shifts.accept(@decision.seen)}
    on.back={on.back()}
    on.close={on.close()}
  >
    <data_table.Table table={@table} label="Shifted slots" cards={false}>
      view body() { <EveryRow table={@table}/> }
    </data_table.Table>
  </PreviewForm>
}
