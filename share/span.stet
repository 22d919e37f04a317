// A stretch of time within one day, by the clocks at the venue.
import json { Json }
import time

pub type Minute = Int where 0 <= it <= 24 * 60  // since midnight

// It includes its first minute and not its last, so one span may start as another ends.
pub data Span { day: time.Date, starts: Minute, ends: Minute } where starts < ends

pub Span is Json

pub fn Span.overlaps(self, other: Span) -> Bool {
  claim result == (@day == other.day and max(@starts, other.starts) < min(@ends, other.ends))

  @day == other.day and @starts < other.ends and other.starts < @ends
}

// As in "09:00–09:30".
pub fn Span.hours(self) -> Text { "{clock_time(@starts)}–{clock_time(@ends)}" }

pub fn clock_time(minute: Minute) -> Text {
  "{(minute / 60).zero_pad(2)}:{(minute % 60).zero_pad(2)}"
}
