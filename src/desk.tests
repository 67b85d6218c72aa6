import test_tabs { css }
import server/scenarios { becomes_true, wait }
import ../share/wording { for_the_couple, line_of }
import ./helpers {
  Family, approve_piece, approve_waiting, family, place_order, reword, script_of, whole_script,
}
import ./main { play }

with scenarios, test_tabs

test "the desk shows what each approval costs, and then the running order" {
  play(() => {
    Family { producer, ada, segment, .. } = family(length: 40)
    _ = place_order(ada, segment, for_the_couple())
    tab = producer.open_tab("/studio/{segment}")
    expect tab.texts(css("[role=tab]")) == ["To review (2)", "Sent back (0)", "All (2)"]
    expect tab.texts(css(".cost"))
      == ["Adds 3 seconds", "Adds 8 seconds", "Adds 4 seconds", "Adds 6 seconds"]
    expect not tab.is_visible("Approve bola's line for Mama Ngozi")

    tab.click("Approve all for Femi and Zainab")
    wait(1s)
    tab.click("Approve the introduction for Mama Ngozi")
    expect tab.texts(css(".cost")) == ["Adds 2 seconds", "Adds 3 seconds", "Adds 5 seconds"]
    wait(1s)
    tab.click("Approve all for Mama Ngozi")
    expect tab.is_visible("Nothing is waiting for you.")
    expect tab.texts(css(".airtime p")) == [
      "26 seconds free",
      "26 seconds left",
      "0:14 of 0:40 is filled",
      "Sharing introductions saves 3 seconds.",
    ]
    expect tab.texts(css("#running-order .timing"))
      == ["At 0:00 · 6 seconds", "At 0:06 · 8 seconds"]
    expect tab.texts(css("#running-order .script p"))[2..] == whole_script
    expect tab.attribute(css(".blocks .wedding"), "style") == "width: 15%;"
    expect tab.attribute(css(".blocks .birthday"), "style") == "width: 20%;"

    front_page = ada.open_tab("/")
    expect front_page.texts(css(".meter p")) == ["26 seconds free of 0:40"]
    expect front_page.attribute(css(".track span"), "style") == "width: 35%;"
  })
}

test "wording that doesn't fit can't be approved, and the desk says by how much" {
  play(() => {
    Family { producer, segment, .. } = family(words: 13)
    tab = producer.open_tab("/studio/{segment}")
    expect tab.is_visible("Adds 8 seconds, 2 words over the booking")
      and tab.is_disabled("Approve all for Mama Ngozi")
    expect tab.is_enabled("Approve the introduction for Mama Ngozi")
  })
}

test "a line that's sent back reaches its author, whose edit reaches the desk" {
  play(() => {
    Family { producer, bola, segment, id, .. } = family()
    approve_waiting(producer, id)
    (desk, phone) =
      (producer.open_tab("/studio/{segment}?tray=every"), bola.open_tab("/greetings/{id}"))
    expect phone.texts(css("#script .timing")) == ["15 words · 8 seconds"]
    desk.click("Send back bola's line for Mama Ngozi")
    desk.type("What should they change?", "Please add your town.")
    desk.click("Send back with this note")
    expect becomes_true(5s, () => phone.is_visible("The producer says: Please add your town."))
    expect phone.texts(css("#script .script p")) == whole_script[..2]
    expect phone.texts(css("#family .status")) == ["In the script", "Not in the script"]
    expect desk.texts(css("[role=tab]")) == ["To review (0)", "Sent back (1)", "All (1)"]

    reword(bola, id, line_of("Bola in Jos", 4))
    expect becomes_true(5s, () => desk.is_visible("From Bola in Jos: joy joy"))
  })
}

test "an edit is shown as its changes, and its author sees what it costs" {
  play(() => {
    Family { producer, bola, segment, id, .. } = family()
    approve_waiting(producer, id)
    phone = bola.open_tab("/greetings/{id}")
    phone.click("Edit your line")
    phone.type("Your message", "Peace")
    expect phone.texts(css("form .timing")) == ["3 words · saves 2 seconds"]
    phone.click("Send for approval")
    expect phone.is_visible("Edit waiting for approval")
    expect phone.texts(css("#script .script p")) == whole_script

    desk = producer.open_tab("/studio/{segment}")
    expect desk.texts(css(".pieces ins")) == ["Peace"] and desk.is_visible("Saves 2 seconds")
  })
}

test "an author can't keep a line on air by editing it" {
  play(() => {
    Family { producer, bola, segment, id, .. } = family()
    approve_waiting(producer, id)
    reword(bola, id, line_of("bola", 9))
    desk = producer.open_tab("/studio/{segment}?tray=every")
    for is_dropped in [false, true] {
      desk.click("Send back bola's line for Mama Ngozi")
      if is_dropped { desk.click("Take that out too") }
      desk.type("What should they change?", "We can't read this.")
      desk.click("Send back with this note")
      expect script_of(bola, id) == whole_script[..if is_dropped { 2 } else { 3 }]
    }
  })
}

test "an edit that overtakes a slow approval isn't approved by it" {
  play(() => {
    Family { producer, bola, segment, id, .. } = family()
    desk = producer.open_tab("/studio/{segment}")
    desk.set_network(:late_request(2s))
    desk.click("Approve all for Mama Ngozi")
    reword(bola, id, line_of("Vote for Bola", 3))
    expect becomes_true(10s, () => desk.has_text(css("body"), "changed since"))
    expect script_of(bola, id).is_empty()
  })
}

test "an edit that arrives while the desk is open stops the next approval once" {
  play(() => {
    Family { producer, bola, segment, id, .. } = family()
    approve_piece(producer, id, 0)
    desk = producer.open_tab("/studio/{segment}")
    reword(bola, id, line_of("Bola", 3))
    wait(5s)
    desk.click("Approve bola's line for Mama Ngozi")
    expect desk.has_text(css("body"), "changed since") and script_of(bola, id).size == 1
    desk.click("Approve bola's line for Mama Ngozi")
    expect script_of(bola, id)[1..] == ["From Bola: joy"]
  })
}

test "the studio counts the greetings that wait in each segment" {
  play(() => {
    Family { producer, ada, bola, segment, id, .. } = family()
    _ = place_order(bola, segment)
    _ = place_order(ada, segment, for_the_couple())
    approve_waiting(producer, id)
    tab = producer.open_tab("/studio")
    expect tab.texts(css(".segments .badge")) == ["2 to review"]
    expect tab.texts(css(".segments .muted"))[0] == "Sunrise Shout-outs · 1 script"
  })
}
