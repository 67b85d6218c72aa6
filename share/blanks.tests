import unicode
import ./airtime { characters }

test trim {
  ""                           => ""
  " \n\u{a0}"                  => ""
  "\u{feff} Ẹ kú  ọjọ́\u{3000}" => "Ẹ kú  ọjọ́"
  "🎂 "                        => "🎂"
}

test "any text is trimmed as Unicode trims it" (middle: Text) {
  for c in characters("White_Space") + ['\u{feff}', '\u{200b}'] {
    text = "{c} {middle}{c}"
    expect trim(middle) == unicode.trim(middle) and trim(text) == unicode.trim(text)
  }
}

expect not is_filled_in(" -…\u{feff}\u{200b}") and is_filled_in("- 🎂") and is_filled_in("0")
