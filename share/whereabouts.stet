// A talk's place as people are told it. It has no ids, so it outlasts its room and its slot.
import ./span { Span }

pub data Whereabouts { span: Span, room: Text }

// What has become of a talk.
pub type Fate = placed(Whereabouts) | unplaced | withdrawn

pub fn Fate.place(self) -> Whereabouts? {
  claim if result is some(it) { self == :placed(it) } else { self is :unplaced | :withdrawn }

  if self is :placed(place) { place } else { none }
}
