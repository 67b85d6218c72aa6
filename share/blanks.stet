// What's left out of the wording that people type. None of it is a word, so none changes the time.
import ./airtime { is_gap, words_in }

// This trims what `unicode.trim` does, whose claims don't say that it keeps every word.
pub fn trim(text: Str) -> Str {
  from text

  claim words_in(result) == words_in(text)

  trim_end(trim_start(text))
}

fn trim_start(text: Str) -> Str {
  from text

  claim words_in(result) == words_in(text)

  var start = 0
  for c in text.chars {
    invariant start + _rest.size == text.size and text.bytes[start..] == _rest.bytes
    invariant words_in(_rest) == words_in(text)

    if not is_blank(c) { break }
    start += c.utf8_size()
  }

  text[start..]
}

fn trim_end(text: Str) -> Str {
  from text

  claim words_in(result) == words_in(text)

  var end = 0, at = 0
  for c in text.chars {
    invariant at + _rest.size == text.size and text.bytes[at..] == _rest.bytes
    invariant 0 <= end <= at
      and is_utf8(text.bytes[..at])
      and words_in(text.bytes[..end]) == words_in(text.bytes[..at])

    spec (done, next) = (text.bytes[..at], text.bytes[at..at + c.utf8_size()])
    at += c.utf8_size()
    prove is_utf8(next) and utf8_chars(next) == [Int(c)] and text.bytes[..at] == done + next
    if is_blank(c) {
      proof airtime.last_gap_adds_nothing(done, next, c)
    } else {
      end = at
    }
  }

  text[..end]
}

fn is_blank(c: Char) -> Bool {
  claim if result { is_gap(c) }

  c.is_space() or c == '\u{feff}'
}

// People leave a phrase out by typing a dash or some dots, as well as by leaving it blank.
pub fn is_filled_in(phrase: Str) -> Bool {
  claim result or words_in(phrase) == 0

  for c in phrase.chars {
    invariant words_in(_rest) == words_in(phrase)

    if not is_blank(c) and not is_filler(c) { return true }
  }

  false
}

fn is_filler(c: Char) -> Bool {
  claim if result { is_gap(c) }

  c is ',' | '.' | ';' | ':' | '!' | '?' | '/' | '_' | '-' | '–' | '—' | '…' | '\u{200b}'
}
