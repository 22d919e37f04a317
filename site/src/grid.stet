// A table for each day, with a row for each slot and a column for each room.
import fields
import extra/data_table
import ../../src/placing { Place }
import ../../src/rooms { Room }
import ../../src/talks { Talk }
import ../../src/timetable { Timetable }
import ./days { Day, by_day, day_name }

pub data SlotRow { id: Text, hours: Text }

pub SlotRow is fields.Fields

// `spot` draws what's in one room in one slot, given the talk that's there, if any.
pub view Grid(shown: Timetable, spot: view(Place, Talk?)) {
  live talks_by_place = {
    var found = Map<Place, Talk>()
    for entry in shown.entries {
      if entry.place is some(place) { found[place] = entry.talk }
    }

    found
  }

  for day in by_day(shown.all_slots) {
    <DayTable day={day} all_rooms={shown.all_rooms}>
      view contents(place) { spot(place, @talks_by_place.get(place)) }
    </DayTable>
  }
}

view DayTable(day: Day, all_rooms: List<Room>, contents: view(Place)) {
  live rows = day.slots.map(slot => SlotRow { id: slot.id, hours: slot.span.hours() })
  live columns = [data_table.column("hours", "Time", sortable: false, cell_class: "hours")]
    + all_rooms.map(
      room => data_table.column(room.id, room.name, cell_class: "wrap", has_data: false)
    )
  live table = data_table.table(@rows, row => row.id, @columns, is_paged: false)

  <section class="day">
    <h2>{day_name(day.date)}</h2>
    <data_table.Table table={@table} label={day_name(day.date)} class="timetable pin-first">
      // Passing `cell` to the Table itself doesn't build, since `contents` would be used twice.
      view body() {
        for index, row in @table.page key row.id {
          <data_table.TableRow table={@table} index={index} row={row}>
            view cell(slot, field) {
              if field == "hours" {
                {slot.hours}
              } else {
                contents(Place { slot_id: slot.id, room_id: field })
              }
            }
          </data_table.TableRow>
        }
      }
    </data_table.Table>
  </section>
}

// A talk as a button, in its subject's color.
pub view Tile(talk: Talk, children: view(), ...button) {
  <button class="plain tile subject-{talk.details.subject.hue}" ...>
    <span class="tile-title">{talk.details.title}</span>
    <span class="tile-foot"><span>{talk.speaker}</span>children()</span>
  </button>
}
