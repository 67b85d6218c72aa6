// Lengths of airtime, and reading speeds.

pub type Length = Int where 1 <= it <= 10_800, "Enter from 1 to 10,800 seconds, which is 3 hours."

// In words a minute.
pub type Speed = Int where 60 <= it <= 300, "Enter from 60 to 300 words a minute."

// Such as "2:05", as a studio's clock shows it.
pub fn clock(seconds: Int) -> Text { "{seconds / 60}:{(seconds % 60).zero_pad(2)}" }
