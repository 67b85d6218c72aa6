// A sponsor's message, which the presenter reads as a segment's last script.
import ./airtime { Speed, seconds_for, word_count, words_in }
import ./blanks { trim }

// A blank one means that there's none.
pub type SponsorMessage = Text
  where it.char_count() <= 300, "Keep the sponsor's message to 300 characters.",
    word_count(it) > 0 or trim(it).is_empty(),
    "That has no word to read. Add one, or leave it blank."

// It's rounded up by itself, as any script is.
pub fn sponsor_seconds(message: Str, speed: Speed) -> Int {
  claim (result - 1) * speed < words_in(message) * 60 <= result * speed
  claim result >= 0

  seconds_for(word_count(message), speed)
}
