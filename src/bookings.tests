// The words that a greeting books: who sees them, and who may change them.
import calls { Seen }
import test_tabs { css }
import server/scenarios { wait }
import ./account { joined, signed_in }
import ./helpers {
  allowances, approve_waiting, book, code_of, list_segment, long_life, new_host, place_order,
  reading_now, seconds_free, slot_on,
}
import ./lines
import ./main { play }
import ./on_air
import ./rebooking

with scenarios, test_tabs

test "a listener books up to 150 words, and a producer more" {
  play(() => {
    (producer, ada) = (signed_in("admin"), joined("ada"))
    segment = list_segment(producer, slot_on(length: 301, speed: 60, price: 100))
    expect place_order(ada, segment, words: 151) fails e
      and e.message == "You can book up to 150 words. For more, ask the station."
    _ = place_order(ada, segment, words: 150)
    _ = place_order(producer, segment, words: 151)
    expect seconds_free(producer, segment) == 0
  })
}

test "the family, anyone with the code and the desk see the words booked and to spare" {
  play(() => {
    (producer, bola) = (signed_in("admin"), joined("bola"))
    segment = list_segment(producer, slot_on(speed: 60, price: 100))
    (ada, id) = new_host("Ada", segment, words: 14)
    expect allowances(ada, "/greetings/{id}") == ["14 words booked · 14 to spare"]
    approve_waiting(producer, id)
    _ = bola.send(Server.lines.add(code_of(ada, id), long_life("Bola")))
    for (reader, address) in [
      (ada, "/greetings/{id}"),
      (bola, "/greetings/{id}"),
      (joined("chidi"), "/join/{code_of(ada, id)}"),
      (producer, "/studio/{segment}"),
    ] {
      expect allowances(reader, address) == ["14 words booked · 5 to spare"]
    }
  })
}

test "a line that's over the booking can be sent, and is approved once the host raises that" {
  play(() => {
    (producer, bola, chidi) = (signed_in("admin"), joined("bola"), joined("chidi"))
    segment = list_segment(producer, slot_on(speed: 60, price: 100))
    (ada, id) = new_host("Ada", segment, words: 13)
    approve_waiting(producer, id)
    expect allowances(ada, "/greetings/{id}") == ["13 words booked · 4 to spare"]
    _ = bola.send(Server.lines.add(code_of(ada, id), long_life("Bola")))
    approve_waiting(producer, id)

    form = chidi.open_tab("/join/{code_of(ada, id)}")
    form.type("Who is it from?", "Chidi")
    form.type("Your message", "Long life")
    expect form.has_text(css("form .alert"), "That's 4 words over the booking.")
    form.click("Send to the producer")
    expect approve_waiting(producer, id) fails e
      and e.message == "That would be 4 words over the booking."
    expect seconds_free(producer, segment) == 47
    expect not form.is_visible("Change the booking")
    expect book(chidi, id, 17) fails e and e.kind is :forbidden

    tab = ada.open_tab("/greetings/{id}")
    tab.click("Change the booking")
    tab.type("Words to book", "12")
    tab.click("Save")
    expect tab.is_visible("It has 13 words approved, so the booking can't go below that.")
    tab.type("Words to book", "17")
    tab.click("Save")
    approve_waiting(producer, id)
    expect reading_now(producer, id).value.seconds == 17 and seconds_free(producer, segment) == 43
  })
}

test "a producer raises a booking beyond 150, which its host can then only lower" {
  play(() => {
    producer = signed_in("admin")
    segment = list_segment(producer, slot_on(length: 180, speed: 60, price: 100))
    (ada, id) = new_host("Ada", segment, words: 150)
    desk = producer.open_tab("/studio/{segment}")
    desk.click("More for Mama Ngozi")
    desk.click("Change the booking…")
    desk.type("Words to book", "181")
    expect desk.is_visible("That's 1 second too long for this segment.")
    desk.click("Save")
    expect desk.is_visible("That needs 1 second more than the segment has free.")
    desk.type("Words to book", "180")
    desk.click("Save")
    expect desk.texts(css(".allowance")) == ["180 words booked · 180 to spare"]

    book(ada, id, 170)
    tab = ada.open_tab("/greetings/{id}")
    tab.click("Change the booking")
    for (words, refusal) in [
      ("171", "You can book up to 150 words. For more, ask the station."),
      ("0", "Enter from 1 to 54,000 words."),
    ] {
      tab.type("Words to book", words)
      tab.click("Save")
      expect tab.is_visible(refusal)
    }

    book(ada, id, 1)
    expect seconds_free(producer, segment) == 179
  })
}

test "a host changes a booking until the segment starts, and a producer until it's read" {
  play(() => {
    producer = signed_in("admin")
    segment = list_segment(producer, slot_on(at: "07:00", speed: 60, price: 100))
    ((ada, id), (bola, bolas)) = (new_host("Ada", segment), new_host("Bola", segment))
    bola.send(Server.rebooking.cancel(bolas, Seen.of(segment)))
    for user in [bola, producer] {
      expect book(user, bolas, 10) fails e and e.message == "This greeting has been canceled."
    }

    approve_waiting(producer, id)
    if each(true, false) {
      wait(21h)
      expect not ada.open_tab("/greetings/{id}").is_visible("Change the booking")
      expect book(ada, id, 10) fails e
        and e.message == "Its segment has started, so ask the station to change the booking."
    }

    book(producer, id, 11)
    producer.send(Server.on_air.mark_read(segment, id, reading_now(producer, id)))
    for user in [ada, producer] {
      expect book(user, id, 10) fails e
        and e.message == "This greeting has already been read on air."
    }

    expect seconds_free(producer, segment) == 49
  })
}
