test "a message has up to 300 characters, and a word unless it's blank" {
  for accepted in ["", " \n\u{a0}", "Zobo 🎉", "ọ".repeat(300)] {
    expect SponsorMessage.of(accepted) is not none
  }

  for refused in ["🎂🎉", " - ", "a".repeat(301)] { expect SponsorMessage.of(refused) is none }
}

expect sponsor_seconds("", 60) == 0
expect sponsor_seconds("Drink Zobo Fresh 🎉", 120) == 2
