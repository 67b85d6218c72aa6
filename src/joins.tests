import test_tabs { css }
import server/scenarios { wait }
import ../share/wording { for_the_couple }
import ./account { joined }
import ./helpers {
  Family, approve_piece, approve_waiting, code_of, entry_for, family, join_to_mama, list_segment,
  place_order, reword_introduction, script_of, seconds_left, seen_now, slot_on, whole_script,
}
import ./main { play }

with scenarios

// 6 words. With a line of 4, that's 5 seconds as a script of its own.
fn for_mrs_eze() -> Introduction { Introduction { celebrant: "Mrs Ngọzi Eze" } }

test "the desk suggests a join, which fits wording that was too long for its booking"
    with test_tabs {
  play(() => {
    Family { producer, ada, segment, id, .. } = family(length: 13)
    chidi = joined("chidi")
    second = place_order(chidi, segment, for_mrs_eze())
    reword_introduction(chidi, second, Introduction { ..for_mrs_eze(), detail: "who is seventy" })
    approve_waiting(producer, id)
    tab = producer.open_tab("/studio/{segment}")
    expect tab.is_visible("Adds 7 seconds, 3 words over the booking")
    tab.click("Join to Mama Ngozi")
    wait(1s)
    expect script_of(chidi, second) == whole_script
    tab.click("Approve chidi's line for Mrs Ngọzi Eze")
    expect script_of(ada, id) == whole_script + ["From chidi: joy joy"]

    // Apart, the three lines would take 5, 6 and 5 seconds, each with Mama's introduction.
    expect tab.texts(css(".airtime p")) == [
      "0 seconds free",
      "3 seconds left",
      "0:10 of 0:13 is filled",
      "Sharing introductions saves 6 seconds.",
    ]
    expect chidi.open_tab("/greetings/{second}").is_visible("Shared with another order")
  })
}

test "approved scripts are joined with their lines, and can be parted again" with test_tabs {
  play(() => {
    Family { producer, ada, segment, id, .. } = family()
    second =
      place_order(joined("chidi"), segment, Introduction { celebrant: "Our dear grandmother" })
    for greeting in [second[..], id] { approve_waiting(producer, greeting) }
    tab = producer.open_tab("/studio/{segment}?tray=every")
    expect seconds_left(producer, segment) == 47 and tab.count(css(".suggestion")) == 0
    tab.click("More for Our dear grandmother")
    tab.click("Join to another script…")
    tab.click("Join to Mama Ngozi")
    expect script_of(ada, id) == whole_script + ["From chidi: joy joy"]
    expect seconds_left(producer, segment) == 50

    tab.click("More for Our dear grandmother")
    tab.click("Separate from that script")
    expect script_of(ada, id) == whole_script and script_of(producer, second).is_empty()
    expect tab.is_visible("To review (1)")
  })
}

test "a join needs another script for the same occasion in the same segment" {
  play(() => {
    Family { producer, ada, bola, segment, id, .. } = family()
    (second, couple) = (place_order(bola, segment), place_order(ada, segment, for_the_couple()))
    elsewhere = place_order(bola, list_segment(producer, slot_on(3)))
    expect join_to_mama(producer, second, id) fails e and e.message.contains("no script to join")
    approve_waiting(producer, id)
    expect join_to_mama(producer, id, id) fails e and e.message.contains("joined already")
    expect join_to_mama(producer, couple, id) fails e and e.message.contains("can't share")
    expect join_to_mama(producer, elsewhere, id) fails e and e.message.contains("same segment")

    join_to_mama(producer, second, id)
    expect producer.send(Server.joins.separate(seen_now(producer, id))) fails e
      and e.message == "That greeting isn't joined to another."
    expect producer.send(Server.approvals.approve(seen_now(producer, second), 0)) fails e
      and e.message.contains("shares another's introduction")
    expect bola.send(Server.joins.separate(seen_now(producer, second))) fails e
      and e.kind is :forbidden
  })
}

test "a birthday isn't carried into a wedding's script by the greeting that it's joined to"
    with test_tabs {
  play(() => {
    Family { producer, ada, bola, segment, id, .. } = family()
    (second, couple) =
      (place_order(bola, segment), place_order(joined("dayo"), segment, for_the_couple()))
    for greeting in [id[..], second, couple] { approve_waiting(producer, greeting) }
    join_to_mama(producer, second, id)
    reword_introduction(ada, id, for_the_couple())

    wedding = Seen.of(Target { id: couple, introduction: for_the_couple() })
    expect producer.send(Server.joins.join(seen_now(producer, id), wedding)) fails e
      and e.message == "A birthday and a wedding can't share an introduction."
    expect script_of(bola, second)[0] == "Happy birthday to Mama Ngozi!"
    tab = producer.open_tab("/studio/{segment}")
    expect tab.is_visible("To review (1)") and tab.count(css(".suggestion")) == 0

    producer.send(Server.joins.separate(seen_now(producer, second)))
    tab.reload()
    tab.click("Join to Femi and Zainab")
    expect script_of(ada, id)[0] == "Happy married life to Femi and Zainab!"
  })
}

test "approving the first host's edit doesn't turn the others' birthday into a wedding" {
  play(() => {
    Family { producer, ada, segment, id, .. } = family(words: 17)
    chidi = joined("chidi")
    second = place_order(chidi, segment, for_mrs_eze())
    for greeting in [id[..], second] { approve_waiting(producer, greeting) }
    join_to_mama(producer, second, id)
    reword_introduction(ada, id, for_the_couple())

    refusal =
      "A birthday and a wedding can't share an introduction. Separate the other orders first."
    expect approve_piece(producer, id, 0) fails e and e.message == refusal
    expect approve_waiting(producer, id) fails e and e.message == refusal
    expect script_of(chidi, second) == whole_script + ["From chidi: joy joy"]

    // An edit for the same occasion is still approved, and so is this one once they're parted.
    reword_introduction(ada, id, for_mrs_eze())
    approve_waiting(producer, id)
    expect script_of(chidi, second)[0] == "Happy birthday to Mrs Ngọzi Eze!"
    reword_introduction(ada, id, for_the_couple())
    producer.send(Server.joins.separate(seen_now(producer, second)))
    approve_waiting(producer, id)
    expect script_of(ada, id)[0] == "Happy married life to Femi and Zainab!"
  })
}

test "a host whose introduction isn't read is told so, and can still change their phone number"
    with test_tabs {
  play(() => {
    Family { producer, segment, id, .. } = family()
    chidi = joined("chidi")
    second = place_order(chidi, segment, for_mrs_eze())
    for greeting in [id[..], second] { approve_waiting(producer, greeting) }
    join_to_mama(producer, second, id)

    for_papa = Introduction { celebrant: "Papa Emeka" }
    expect reword_introduction(chidi, second, for_papa) fails e
      and e.message.ends_with("To change it, ask the station to separate them.")

    tab = chidi.open_tab("/greetings/{second}")
    expect not tab.is_visible("Edit the introduction")
    tab.click("Change your phone number")
    expect not tab.is_visible("Whose birthday is it?")
    tab.type("Your phone number", "0701 222 3333")
    tab.click("Save")
    expect entry_for(producer, second).phone == "0701 222 3333"

    producer.send(Server.joins.separate(seen_now(producer, second)))
    reword_introduction(chidi, second, for_papa)
    approve_waiting(producer, second)
    expect script_of(chidi, second)[0] == "Happy birthday to Papa Emeka!"
  })
}

test "the desk says whose orders a decision on a shared introduction reaches" with test_tabs {
  play(() => {
    Family { producer, ada, segment, id, .. } = family()
    second = place_order(joined("chidi"), segment, for_mrs_eze())
    for greeting in [id[..], second] { approve_waiting(producer, greeting) }
    join_to_mama(producer, second, id)
    reword_introduction(ada, id, Introduction { celebrant: "Papa Emeka" })

    tab = producer.open_tab("/studio/{segment}")
    shared = "This introduction is also read for chidi's order for Mrs Ngọzi Eze."
    expect tab.texts(css(".entry .alert")) == [shared]
    tab.click("Send back the introduction for Papa Emeka")
    expect tab.texts(css("dialog .alert")) == [shared]
    expect tab.is_visible("Take that out too, with the whole script")
  })
}

test "a joined greeting's relative is told the introduction that their line will follow"
    with test_tabs {
  play(() => {
    Family { producer, segment, id, .. } = family()
    chidi = joined("chidi")
    second = place_order(chidi, segment, Introduction { ..for_mrs_eze(), detail: "who is seventy" })
    approve_waiting(producer, id)
    join_to_mama(producer, second, id)
    tab = joined("efe").open_tab("/join/{code_of(chidi, second)}")
    expect tab.has_text(css("form"), "It follows “Happy birthday to Mama Ngozi!”")
  })
}
