import ./airtime { Typed, typed_out }

// 5 words, so 2.5 seconds at the tests' usual speed.
pub fn for_mama() -> Introduction { Introduction { celebrant: "Mama Ngozi" } }

// 7 words.
pub fn for_the_couple() -> Introduction {
  Introduction { occasion: :wedding, celebrant: "Femi and Zainab" }
}

// A line that takes this many words in all, counting "From" and the name. That's at least 3.
pub fn line_of(name: Str, words: Int) -> Line {
  Line {
    names: Names.of("{name}") else panic("not a name"),
    message: Message.of("joy{" joy".repeat(words - 3)}") else panic("too long"),
  }
}

expect for_mama().text() == "Happy birthday to Mama Ngozi!" and for_mama().words() == 5
expect for_the_couple().text() == "Happy married life to Femi and Zainab!"
expect line_of("Ada", 4).text() == "From Ada: joy joy" and line_of("Ada", 4).words() == 4

test "an introduction reads its town and its detail, but not its hint" {
  full = Introduction {
    celebrant: " Mama Ngozi ",
    town: "Enugu",
    detail: "who is seventy today!",
    pronunciation: "n-GAW-zee",
  }

  expect full.text() == "Happy birthday to Mama Ngozi in Enugu, who is seventy today!"
  expect full.words() == 11
  expect Introduction { ..for_mama(), town: " ", detail: "\u{a0}" }.text() == for_mama().text()
}

test "a town or a detail with no word in it is shown as typed, unless it's a dash or some dots" {
  festive = Introduction { ..for_mama(), town: "🇳🇬", detail: "🎂 :)" }
  expect festive.text() == "Happy birthday to Mama Ngozi 🇳🇬, 🎂 :)!" and festive.words() == 5
  expect Introduction { ..for_mama(), town: " - ", detail: "..." }.text() == for_mama().text()
}

test "a name or a message needs a word in it" {
  blank: Text = each("", " ", "\u{a0}", "...", "🎂🎉", "(❤️)", "’")
  expect Names.of(blank) is none and Message.of(blank) is none
}

// Five of the longest parts fit in the 120 characters of a name.
type FewTyped = List<Typed> where it.size <= 5

test "every part of the wording is timed by its words alone" (parts: FewTyped) {
  (text, count) = typed_out(parts, each("", " "))
  expect (Names.of(text) is none) == (count == 0) and (Message.of(text) is none) == (count == 0)

  // A town brings the word "in" with it.
  phrase = Phrase.of(text) else panic("too long")
  expect Introduction { ..for_mama(), town: phrase }.words() == 5 + count + min(count, 1)
  expect Introduction { ..for_mama(), detail: phrase }.words() == 5 + count
  full = Introduction { ..for_mama(), town: phrase, detail: phrase, pronunciation: phrase }
  expect full.words() == word_count(full.text())
  if Names.of(text) is some(names) and Message.of(text) is some(message) {
    expect Introduction { celebrant: names }.words() == 3 + count
    expect Line { names, message }.words() == 1 + 2 * count
  }
}

fn look_alike(first: Names, second: Names) -> Bool {
  Introduction { celebrant: first }.resembles(Introduction { celebrant: second })
}

expect look_alike("Mama Ngozi", "Mrs. NGỌZI Eze")
  and look_alike("Zainab & Femi Ojo", "Femi and Zainab")

expect not look_alike("Ngozi Eze", "Chidi Eze") and not look_alike("Mama", "Mama Ngozi")
expect not for_mama().resembles(Introduction { ..for_mama(), occasion: :wedding })
