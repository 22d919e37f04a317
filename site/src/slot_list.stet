// The organizer's list of time slots, and the form that adds them.
import calls
import icons { Icon }
import widgets/dialog
import ../../src/slots { Slot }
import ./days { by_day, day_name, slot_name }
import ./layout { Field }
import ./shift_dialog { ShiftDialog }

pub view SlotList(all_slots: [Slot]) {
  var is_shifting = false

  <section class="card stack wide">
    <div class="row">
      <h2>"Time slots"</h2>
      if not all_slots.is_empty() {
        <button class="end" on.click={@is_shifting = true}>
          <Icon name={icons.clock}/>"Shift slots"
        </button>
      }
    </div>
    if all_slots.is_empty() {
      <p class="empty">"A slot holds one talk in each room. Add them a session at a time."</p>
    }
    for day in by_day(all_slots) {
      <div class="day-chips" tabindex="-1">
        <h3>{day_name(day.date)}</h3>
        <ul class="chips">
          for slot in day.slots { <SlotChip slot={slot}/> }
        </ul>
      </div>
    }
    <SessionForm/>
  </section>
  if @is_shifting {
    <ShiftDialog all_slots={all_slots} on.close={@is_shifting = false}/>
  }
}

view SlotChip(slot: Slot) {
  live decision = calls.deciding_on(slot)
  live name = slot_name(slot.span)

  fn remove() {
    detail = "Any talks that are in it will be listed as unplaced."
    if await dialog.confirm("Remove {@name}?", detail, accept: "Remove", is_destructive: true) {
      await Server.slots.remove(@decision.seen)
    }
  }

  <li class="slot-chip">
    <span>{slot.span.hours()}</span>
    <button class="ghost icon small" aria-label="Remove {@name}" on.click={await remove()}>
      <Icon name={icons.x}/>
    </button>
  </li>
}

view SessionForm() {
  <form
    class="session-form"
    on.submit={
      await Server.slots.add(form)
      form.reset()
    }
  >
    <h3>"Add a session"</h3>
    <div class="fields">
      <Field label="Day" name="day" type="date" required/>
      <Field label="First talk at" name="starts" type="time" value="09:00" required/>
      <Field label="Slots" name="count" type="number" value="4" required/>
      <Field label="Minutes each" name="minutes" type="number" value="25" required/>
      <Field label="Minutes between" name="gap" type="number" value="5" required/>
    </div>
    <footer><button class="primary">"Add slots"</button></footer>
  </form>
}
