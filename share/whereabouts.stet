// A talk's place as people are told it. It has no ids, so it outlasts its room and its slot.
import ./span { Span }

pub data Whereabouts { span: Span, room: Text }

// What has become of a talk.
pub type Fate = placed(Whereabouts) | unplaced | withdrawn

pub fn Fate.place(self) -> Whereabouts? {
  claim if result is some(it) { self == :placed(it) } else { self is :unplaced | :withdrawn }

  if self is :placed(place) { place } else { none }
}

// How the page and the mail word the two ends of a change. Each has its own way to name a place.
pub fn in_words(place: Whereabouts?, name: fn(Whereabouts) -> Text) -> Text {
  place.map(it => name(it)) else "no place"
}

pub fn Fate.in_words(self, name: fn(Whereabouts) -> Text) -> Text {
  if self is :withdrawn { "withdrawn" } else { in_words(@place(), name) }
}
