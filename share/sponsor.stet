// A sponsor's message, which the presenter reads as a segment's last script.
import ./airtime { Speed, seconds_for, word_count, words_in }
import ./blanks { trim }

// A blank one means that there's none.
pub type SponsorMessage = Text
  where it.char_count() <= 300, "Keep the sponsor's message to 300 characters.",
    word_count(it) > 0 or trim(it).is_empty(),
    "That has no word to read. Add one, or leave it blank."

// It's rounded up by itself, as any script is.
pub fn sponsor_seconds(message: Str, speed: Speed) -> Int {
  claim result == sponsors_time(message, speed) and result >= 0

  seconds_for(word_count(message), speed)
}

// Every proof about a segment meets this, and few of them need its arithmetic.
pub spec fn sponsors_time(message: Str, speed: Speed) -> Int {
  opaque

  (words_in(message) * 60).ceil_div(speed)
}

// It's time enough for every word, and a second less wouldn't be.
pub proof fn sponsors_time_is_exact(message: Str, speed: Speed) {
  spec seconds = sponsors_time(message, speed)
  claim (seconds - 1) * speed < words_in(message) * 60 <= seconds * speed

  unfold sponsors_time(message, speed)
}
