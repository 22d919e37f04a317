// Where a speaker marks the slots that they can't make, and frees the times that no slot covers.
import calls
import icons { Icon }
import widgets/dialog
import ../../share/span { Span }
import ../../src/availability { Availability }
import ../../src/slots { Slot }
import ./days { by_day, day_name, slot_name }

// `booked` has the ids of the slots that their talks have been published in.
pub view AwayPicker(times: Availability, talk_count: Int, booked: List<Text>) {
  live free_count = times.all_slots.size - times.ruled_out.size

  <section class="stack">
    <hgroup>
      <h2>"Times you can't make"</h2>
      <p>"Press a slot to rule it out. Only you and the organizers see these."</p>
    </hgroup>
    for day in by_day(times.all_slots) {
      <div class="day-chips" role="group" aria-label={day_name(day.date)}>
        <h3>{day_name(day.date)}</h3>
        <div class="chips">
          for slot in day.slots {
            <AwayChip
              slot={slot}
              is_saved={times.ruled_out.has(slot.id)}
              is_booked={booked.has(slot.id)}
            />
          }
        </div>
      </div>
    }
    if not times.stretches.is_empty() {
      <div class="day-chips">
        <h3>"Ruled out, but in no slot"</h3>
        <p class="muted">"A slot that's added or shifted into one of these is ruled out too."</p>
        <ul class="chips" tabindex="-1">
          for span in times.stretches key (span.day, span.starts) { <Stretch span={span}/> }
        </ul>
      </div>
    }
    if @free_count < talk_count {
      <p class="alert warning" role="status">
        "You're free in {@free_count.with_noun("slot", "slots")} and have "
        "{talk_count.with_noun("talk", "talks")}, so "
        "{talk_count - @free_count} will be listed as unplaced."
      </p>
    }
  </section>
}

view AwayChip(slot: Slot, is_saved: Bool, is_booked: Bool) {
  live decision = calls.deciding_on(slot.span)

  // The chip shows what's being saved until the server replies, and goes back if it refuses.
  live is_away = Server.availability.set_away.pending_for(slot.id)?.is_away else is_saved

  fn toggle() {
    if is_booked and not @is_away {
      detail = "Your talk will be listed as unplaced until an organizer finds it another."
      if not await dialog.confirm("You're speaking in that slot", detail, accept: "Rule it out") {
        return
      }
    }

    Server.availability.set_away(slot.id, @decision.seen, not @is_away)
  }

  <button
    class="away-chip"
    aria-label="Rule out {slot_name(slot.span)}"
    aria-pressed={@is_away}
    on.click={await toggle()}
  >
    <Icon name={if @is_away { icons.ban } else { icons.check }}/>
    <span>{slot.span.hours()}</span>
  </button>
}

view Stretch(span: Span) {
  live decision = calls.deciding_on(span)

  <li class="stretch">
    <span>{slot_name(span)}</span>
    <button
      class="small"
      aria-label="Free {slot_name(span)}"
      on.click={await Server.availability.free_stretch(@decision.seen)}
    >
      "Free"
    </button>
  </li>
}
