// A talk's place as people are told it. It has no ids, so it outlasts its room and its slot.
import ./span { Span }

pub data Whereabouts { span: Span, room: Text }

// What has become of a talk.
pub type Fate = placed(Whereabouts) | unplaced | withdrawn
