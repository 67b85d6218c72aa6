// A segment of the show that's set aside for greetings.
import ../share/slot { Slot }

pub data Segment { slot: Slot }
