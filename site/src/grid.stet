// A table for each day, with a row for each slot and a column for each room.
import fields
import extra/data_table
import ../../src/placing { Place }
import ../../src/rooms { Room }
import ../../src/talks { Talk }
import ../../src/timetable { Timetable }
import ./days { Day, by_day, day_name }
import ./every_row { EveryRow }

pub data SlotRow { id: Text, hours: Text }

pub SlotRow is fields.Fields

// An upright sheet has space for this many, with no smaller type.
const max_printed_rooms = 4

// `spot` draws what's in one room in one slot, given the talk that's there, if any. Paper can't
// scroll sideways, so it has tables of its own with a few rooms each, whose talks `printed` draws.
pub view Grid(shown: Timetable, spot: view(Place, Talk?), printed: view(Talk)) {
  live talks_by_place = {
    var found = Map<Place, Talk>()
    for entry in shown.entries {
      if entry.place is some(place) { found[place] = entry.talk }
    }

    found
  }

  for day in by_day(shown.all_slots) {
    <section class="day">
      <h2>{day_name(day.date)}</h2>
      <DayTable day={day} shown_rooms={shown.all_rooms} is_for_paper={false}>
        view contents(place) { spot(place, @talks_by_place.get(place)) }
      </DayTable>
      for i, group in printed_together(shown.all_rooms) key i {
        <DayTable day={day} shown_rooms={group} is_for_paper={true}>
          view contents(place) {
            if @talks_by_place.get(place) is some(talk) { printed(talk) }
          }
        </DayTable>
      }
    </section>
  }
}

// Six rooms go three and three, and not four and two.
fn printed_together(all_rooms: [Room]) -> List<List<Room>> {
  if all_rooms.is_empty() { return [] }
  table_count = all_rooms.size.ceil_div(max_printed_rooms)
  all_rooms.chunks(all_rooms.size.ceil_div(table_count)).map(group => copy group)
}

view DayTable(day: Day, shown_rooms: List<Room>, is_for_paper: Bool, contents: view(Place)) {
  live rows = day.slots.map(slot => SlotRow { id: slot.id, hours: slot.span.hours() })

  // The header is repeated on each sheet, so on paper it has the day.
  live corner: Text = if is_for_paper { day_name(day.date) } else { "Time" }
  live columns = [data_table.column("hours", @corner, sortable: false, cell_class: "hours")]
    + shown_rooms.map(
      room => data_table.column(room.id, room.name, cell_class: "wrap", has_data: false)
    )
  live table = data_table.table(@rows, row => row.id, @columns, is_paged: false)

  <data_table.Table
    table={@table}
    label={day_name(day.date)}
    cards={not is_for_paper}
    class={if is_for_paper { "timetable paper-only" } else { "timetable pin-first screen-only" }}
  >
    view body() {
      <EveryRow table={@table}>
        view cell(slot, field) {
          if field == "hours" {
            {slot.hours}
          } else {
            contents(Place { slot_id: slot.id, room_id: field })
          }
        }
      </EveryRow>
    }
  </data_table.Table>
}

// A talk as a button, in its subject's color.
pub view Tile(talk: Talk, children: view(), ...button) {
  <button class="plain tile subject-{talk.details.subject.hue}" ...>
    <span class="tile-title">{talk.details.title}</span>
    <span class="tile-foot"><span>{talk.speaker}</span>children()</span>
  </button>
}
