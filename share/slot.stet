// What a producer says about a segment. Every listener may see it.
import time
import ./airtime { Length, Speed }
import ./lagos

pub type SlotName = Text
  where not it.is_blank() and it.char_count() <= 60, "Enter a name of up to 60 characters."

// Far-off years are typing mistakes, and the ends of the calendar have no room for a time zone.
pub type ShowDay = time.Date where 2000 <= it.year <= 2999, "Check the year."

// `day` and `time` are Nigerian.
pub data Slot { name: SlotName, day: ShowDay, time: time.TimeOfDay, length: Length, speed: Speed }

pub fn Slot.start(self) -> Moment { lagos.moment(@day, @time) }

pub fn Slot.has_started(self, now: Moment) -> Bool { now >= @start() }

// Such as "Monday 1 March 2027, 6:45 am".
pub fn Slot.when(self) -> Text { "{lagos.day_text(@day)}, {lagos.clock_text(@time)}" }
