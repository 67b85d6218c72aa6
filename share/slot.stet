// What a producer says about a segment. Every listener may see it.
import time
import ./airtime { Length, Speed }
import ./lagos
import ./money { Price }

pub type SlotName = Text
  where not it.is_blank() and it.char_count() <= 60, "Enter a name of up to 60 characters."

// Far-off years are typing mistakes, and the ends of the calendar have no room for a time zone.
pub type ShowDay = time.Date where 2000 <= it.year <= 2999, "Check the year."

// `day` and `time` are Nigerian.
pub data Slot {
  name: SlotName,
  day: ShowDay,
  time: time.TimeOfDay,
  length: Length,
  speed: Speed,
  price: Price = 0,
}

pub fn Slot.start(self) -> Moment { lagos.moment(@day, @time) }

pub fn Slot.end(self) -> Moment { @start() + Duration.from_seconds(@length) }

// One may start as the other ends.
pub fn Slot.overlaps(self, other: Slot) -> Bool {
  claim result == share_airtime(self, other)

  @start() < other.end() and other.start() < @end()
}

// Both are on air when the later one starts.
pub spec fn share_airtime(a: Slot, b: Slot) -> Bool {
  (first, second) = (a.start().micros(), b.start().micros())
  max(first, second) < min(first + a.length * 1_000_000, second + b.length * 1_000_000)
}

pub fn Slot.has_started(self, now: Moment) -> Bool { now >= @start() }

// Such as "Monday 1 March 2027, 6:45 am".
pub fn Slot.when(self) -> Text { "{lagos.day_text(@day)}, {lagos.clock_text(@time)}" }
