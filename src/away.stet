// The times that a speaker can't make. They're kept by the clock, so they still hold if an
// organizer shifts the slots, or replaces them with others.
import ../share/span { Span }

pub fn rules_out(away: [Span], slot: Span) -> Bool { away.any(span => span.overlaps(slot)) }

// Frees the time that `slot` takes up, and no other.
pub fn without(away: [Span], slot: Span) -> List<Span> {
  claim not rules_out(result, slot)
  claim every other: Span {
    if not other.overlaps(slot) { rules_out(result, other) == rules_out(away, other) }
  }

  var left = List<Span>()
  for span in away {
    if not span.overlaps(slot) {
      left.push(span)
      continue
    }

    if span.starts < slot.starts { left.push(Span { ..span, ends: slot.starts }) }
    if slot.ends < span.ends { left.push(Span { ..span, starts: slot.ends }) }
  }

  left
}
