// The times that a speaker can't make. They're kept by the clock, so they still hold if an
// organizer shifts the slots, or replaces them with others.
import time
import ../share/span { Span }

// Frees the time that `slot` takes up, and no other.
pub fn without(away: [Span], slot: Span) -> List<Span> {
  claim every day: time.Date {
    every minute: Int {
      covers(result, day, minute) == (covers(away, day, minute) and not has(slot, day, minute))
    }
  }

  // That implies this, but the proof that `free_stretch` frees no slot needs it spelled out.
  claim every other: Span {
    if not other.overlaps(slot) {
      result.any(span => span.overlaps(other)) == away.any(span => span.overlaps(other))
    }
  }

  var left = List<Span>()
  for span in away {
    if not span.overlaps(slot) {
      left.push(span)
      continue
    }

    if span.starts < slot.starts { left.push(Span { ..span, ends: slot.starts }) }
    if slot.ends < span.ends { left.push(Span { ..span, starts: slot.ends }) }
  }

  left
}

// The stretches of time that are ruled out and in no slot, earliest first.
pub fn outside(away: [Span], slots: [Span]) -> List<Span> {
  claim are_apart(result)
  claim every day: time.Date {
    every minute: Int {
      covers(result, day, minute) == (covers(away, day, minute) and not covers(slots, day, minute))
    }
  }

  var left: List<Span> = copy away
  for slot in slots { left = without(left, slot) }
  joined(left.sorted_by(span => (span.day.day_number(), span.starts)))
}

// Makes one of each run of spans that touch.
fn joined(in_order: [Span]) -> List<Span> {
  proved require every i in 1..in_order.size {
    (earlier, later) = (in_order[i - 1], in_order[i])
    (earlier.day.day_number(), earlier.starts) <= (later.day.day_number(), later.starts)
  }

  claim are_apart(result)
  claim every day: time.Date {
    every minute: Int { covers(result, day, minute) == covers(in_order, day, minute) }
  }

  var stretches = List<Span>()
  for done, span in in_order {
    invariant are_apart(stretches)
    invariant if stretches.last() is some(newest) {
      done > 0
        and (newest.day.day_number(), newest.starts)
          <= (in_order[done - 1].day.day_number(), in_order[done - 1].starts)
    }

    invariant every day: time.Date {
      every minute: Int {
        covers(stretches, day, minute) == covers(in_order[..done], day, minute)
      }
    }

    if stretches.last() is some(last) and last.day == span.day and span.starts <= last.ends {
      stretches[stretches.size - 1] = Span { ..last, ends: max(last.ends, span.ends) }
    } else {
      stretches.push(span)
    }
  }

  stretches
}

pub spec fn has(span: Span, day: time.Date, minute: Int) -> Bool {
  span.day == day and span.starts <= minute < span.ends
}

pub spec fn covers(spans: [Span], day: time.Date, minute: Int) -> Bool {
  any span in spans { has(span, day, minute) }
}

// They're in order of time, and no two of one day touch.
pub spec fn are_apart(spans: [Span]) -> Bool {
  every i, later in spans {
    every earlier in spans[..i] {
      (earlier.day.day_number(), earlier.ends) < (later.day.day_number(), later.starts)
    }
  }
}
