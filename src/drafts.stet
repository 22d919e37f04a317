// The timetable as organizers see it, whether or not it's published.
import server/backend { Staff }
import ./access
import ./state { State }
import ./timetable
import ./timetable { Timetable }

// How the last build went, in whole percentages of the points for placed talks.
pub data Figures { list_count: Int, lost_before_swaps: Int, lost: Int }

// `pinned` has talks' ids. `figures` is always none for an organizer who is also a speaker.
pub data Draft { timetable: Timetable, pinned: List<Text>, is_speaker: Bool, figures: Figures? }

export query current(staff: Staff, db: State) -> Draft {
  claim if succeeds and db.speakers.has(staff.id) { result.figures is none }

  // So nobody who has a talk gets figures, since rules.stet keeps every speaker recorded.
  claim if succeeds and db.records_every_speaker() {
    every id: Text {
      if db.talks.row(id)?.speaker_id == staff.id { result.figures is none }
    }
  }

  Draft {
    timetable: timetable.current(db, staff.id),
    pinned: db.placements.all().keys().filter(id => db.placements.get(id)?.is_pinned == true),
    is_speaker: db.speakers.has(staff.id),
    figures: access.report(db, staff).map(report => Figures {
      list_count: report.list_count,
      lost_before_swaps: report.percent_lost_before_swaps,
      lost: report.percent_lost,
    }),
  }
}
