// Selling airtime by the word. Each order here has an introduction of 5 words and a line of 4, and
// a word takes a second unless a test gives another speed.
import calls { Edit, Seen }
import test_tabs { css }
import server/scenarios { TestClient, wait }
import ../share/money { Bill }
import ../share/slot { Slot }
import ../share/wording { Introduction }
import ./account { joined, signed_in }
import ./greetings
import ./helpers {
  allowances, approve_waiting, bill_of, book, code_of, list_segment, long_life, move_as, new_host,
  newest_of, order_form, place_order, reading_now, reword_introduction, seconds_free,
  send_piece_back, slot_on,
}
import ./lines
import ./main { play }
import ./on_air
import ./payments
import ./rebooking
import ./schedule

with scenarios, test_tabs

test "an order holds its seconds at once, so a segment isn't sold beyond its length" {
  play(() => {
    (producer, ada, bola) = (signed_in("admin"), joined("ada"), joined("bola"))
    segment = list_segment(producer, slot_on(length: 30, speed: 60, price: 100))
    form = order_form(ada, segment)
    expect form.value("Words to book") == "9"
    expect form.has_text(css("form"), "Leave some words for relatives")
    form.type("Words to book", "20")
    expect form.texts(css(".hold")) == ["Holds 20 seconds · costs ₦2,000"]
    form.click("Order this greeting")
    expect bola.open_tab("/").texts(css(".meter p")) == ["10 seconds free of 0:30"]
    desk = producer.open_tab("/studio/{segment}")
    expect desk.texts(css(".airtime .left")) == ["10 seconds free", "30 seconds left"]

    second = order_form(bola, segment, names: "Bola")
    for (words, refusal) in [("8", "line need 9 words."), ("11", "10 free. That's 1 too few.")] {
      second.type("Words to book", words)
      second.click("Order this greeting")
      expect second.has_text(css("form"), refusal)
    }

    second.type("Words to book", "10")
    second.click("Order this greeting")
    expect new_host("Chidi", segment) fails e and e.message.contains("That's 9 too few.")
    for host in [bola, ada] { approve_waiting(producer, newest_of(host)) }
    desk.reload()
    expect desk.texts(css(".airtime .left")) == ["0 seconds free", "12 seconds left"]
  })
}

test "the form's suggestion follows the wording until a number is typed" {
  play(() => {
    segment = list_segment(signed_in("admin"), slot_on(speed: 150, price: 100))
    form = order_form(joined("ada"), segment)
    form.type("Town (optional)", "Enugu")
    expect form.value("Words to book") == "11"
      and form.texts(css(".hold")) == ["Holds 5 seconds · costs ₦1,100"]
    form.type("Words to book", "30")
    if each(true, false) {
      form.reload()
    } else {
      form.type("Your message", "Long life and health")
    }

    expect form.value("Words to book") == "30"
      and form.texts(css(".hold")) == ["Holds 12 seconds · costs ₦3,000"]
  })
}

test "a listener books up to 150 words, and a producer more" {
  play(() => {
    (producer, ada) = (signed_in("admin"), joined("ada"))
    segment = list_segment(producer, slot_on(length: 301, speed: 60, price: 100))
    expect place_order(ada, segment, words: 151) fails e
      and e.message == "You can book up to 150 words. For more, ask the station."
    _ = place_order(ada, segment, words: 150)
    _ = place_order(producer, segment, words: 151)
    expect seconds_free(producer, segment) == 0
  })
}

test "the family, anyone with the code and the desk see the words booked and to spare" {
  play(() => {
    (producer, bola) = (signed_in("admin"), joined("bola"))
    segment = list_segment(producer, slot_on(speed: 60, price: 100))
    (ada, id) = new_host("Ada", segment, words: 14)
    expect allowances(ada, "/greetings/{id}") == ["14 words booked · 14 to spare"]
    approve_waiting(producer, id)
    _ = bola.send(Server.lines.add(code_of(ada, id), long_life("Bola")))
    for (reader, address) in [
      (ada, "/greetings/{id}"),
      (bola, "/greetings/{id}"),
      (joined("chidi"), "/join/{code_of(ada, id)}"),
      (producer, "/studio/{segment}"),
    ] {
      expect allowances(reader, address) == ["14 words booked · 5 to spare"]
    }
  })
}

// ## Changing a booking

test "a line that's over the booking can be sent, and is approved once the host raises that" {
  play(() => {
    (producer, bola, chidi) = (signed_in("admin"), joined("bola"), joined("chidi"))
    segment = list_segment(producer, slot_on(speed: 60, price: 100))
    (ada, id) = new_host("Ada", segment, words: 13)
    approve_waiting(producer, id)
    expect allowances(ada, "/greetings/{id}") == ["13 words booked · 4 to spare"]
    _ = bola.send(Server.lines.add(code_of(ada, id), long_life("Bola")))
    approve_waiting(producer, id)

    form = chidi.open_tab("/join/{code_of(ada, id)}")
    form.type("Who is it from?", "Chidi")
    form.type("Your message", "Long life")
    expect form.has_text(css("form .alert"), "That's 4 words over the booking.")
    form.click("Send to the producer")
    expect approve_waiting(producer, id) fails e
      and e.message == "That would be 4 words over the booking."
    expect seconds_free(producer, segment) == 47
    expect not form.is_visible("Change the booking")
    expect book(chidi, id, 17) fails e and e.kind is :forbidden

    tab = ada.open_tab("/greetings/{id}")
    tab.click("Change the booking")
    tab.type("Words to book", "12")
    tab.click("Save")
    expect tab.is_visible("It has 13 words approved, so the booking can't go below that.")
    tab.type("Words to book", "17")
    tab.click("Save")
    approve_waiting(producer, id)
    expect reading_now(producer, id).value.seconds == 17 and seconds_free(producer, segment) == 43
  })
}

test "holds are rounded up one by one, which limits a raise and a change of timing" {
  play(() => {
    (producer, was) = (signed_in("admin"), slot_on(length: 10, speed: 150, price: 100))
    segment = list_segment(producer, was)
    ((ada, id), _) = (new_host("Ada", segment, words: 11), new_host("Bola", segment, words: 11))
    expect seconds_free(producer, segment) == 0
    book(ada, id, 12)
    expect book(ada, id, 13) fails e
      and e.message == "That needs 1 second more than the segment has free."
    for tighter in [Slot { ..was, length: 9 }, Slot { ..was, speed: 140 }] {
      expect producer.send(Server.schedule.change(segment, Edit.of(was, tighter))) fails e
        and e.message == "The holds would run 1 second over the segment."
    }

    _ = producer.send(Server.schedule.change(segment, Edit.of(was, Slot { ..was, speed: 144 })))
  })
}

test "a producer raises a booking beyond 150, which its host can then only lower" {
  play(() => {
    producer = signed_in("admin")
    segment = list_segment(producer, slot_on(length: 180, speed: 60, price: 100))
    (ada, id) = new_host("Ada", segment, words: 150)
    desk = producer.open_tab("/studio/{segment}")
    desk.click("More for Mama Ngozi")
    desk.click("Change the booking…")
    desk.type("Words to book", "181")
    expect desk.is_visible("That's 1 second too long for this segment.")
    desk.click("Save")
    expect desk.is_visible("That needs 1 second more than the segment has free.")
    desk.type("Words to book", "180")
    desk.click("Save")
    expect desk.texts(css(".allowance")) == ["180 words booked · 180 to spare"]

    book(ada, id, 170)
    tab = ada.open_tab("/greetings/{id}")
    tab.click("Change the booking")
    for (words, refusal) in [
      ("171", "You can book up to 150 words. For more, ask the station."),
      ("0", "Enter from 1 to 54,000 words."),
    ] {
      tab.type("Words to book", words)
      tab.click("Save")
      expect tab.is_visible(refusal)
    }

    book(ada, id, 1)
    expect seconds_free(producer, segment) == 179
  })
}

test "a host changes a booking until the segment starts, and a producer until it's read" {
  play(() => {
    producer = signed_in("admin")
    segment = list_segment(producer, slot_on(at: "07:00", speed: 60, price: 100))
    ((ada, id), (bola, bolas)) = (new_host("Ada", segment), new_host("Bola", segment))
    bola.send(Server.rebooking.cancel(bolas, Seen.of(segment)))
    for user in [bola, producer] {
      expect book(user, bolas, 10) fails e and e.message == "This greeting has been canceled."
    }

    approve_waiting(producer, id)
    if each(true, false) {
      wait(21h)
      expect not ada.open_tab("/greetings/{id}").is_visible("Change the booking")
      expect book(ada, id, 10) fails e
        and e.message == "Its segment has started, so ask the station to change the booking."
    }

    book(producer, id, 11)
    producer.send(Server.on_air.mark_read(segment, id, reading_now(producer, id)))
    for user in [ada, producer] {
      expect book(user, id, 10) fails e
        and e.message == "This greeting has already been read on air."
    }

    expect seconds_free(producer, segment) == 49
  })
}

// ## Cost

fn payment_shown(reader: TestClient, address: Str) -> List<Text> {
  tab = reader.open_tab(address)
  shown = tab.texts(css("#payment .badge, .bill .badge, .price"))
  tab.close()
  shown
}

test "a greeting keeps its price, and a tick records the cost until it's ticked again" {
  play(() => {
    (producer, bola) = (signed_in("admin"), joined("bola"))
    segment = list_segment(producer, slot_on(speed: 60, price: 100))
    (ada, id) = new_host("Ada", segment)
    _ = bola.send(Server.lines.add(code_of(ada, id), long_life("Bola")))
    own = "/greetings/{id}"
    (paid, unpaid) = ("/payments?filter=is_paid:true", "/payments?filter=is_paid:false")
    expect payment_shown(ada, own) == ["Not paid yet", "₦900 at ₦100 a word"]
    desk = producer.open_tab("/studio/{segment}")
    desk.click("Paid for Mama Ngozi")
    dearer = Edit.of(slot_on(speed: 60, price: 100), slot_on(speed: 60, price: 200))
    _ = producer.send(Server.schedule.change(segment, dearer))
    expect payment_shown(ada, own) == ["Paid", "₦900 at ₦100 a word"]

    tab = ada.open_tab(own)
    tab.click("Change the booking")
    tab.type("Words to book", "13")
    expect tab.texts(css(".hold")) == ["Holds 13 seconds · costs ₦1,300"]
    tab.click("Save")
    expect payment_shown(ada, own) == ["₦400 to pay", "₦1,300 at ₦100 a word"]
    for address in [unpaid, "/studio/{segment}"] {
      expect payment_shown(producer, address) == ["₦1,300", "₦400 to pay"]
    }

    expect payment_shown(producer, paid).is_empty()
    producer.open_tab(unpaid).click("Paid for Mama Ngozi")
    expect payment_shown(producer, paid) == ["₦1,300"]
      and payment_shown(producer, unpaid).is_empty()

    book(ada, id, 10)
    move_as(ada, id, segment, list_segment(producer, slot_on(3, speed: 60, price: 500)))
    expect payment_shown(ada, own) == ["₦300 overpaid", "₦1,000 at ₦100 a word"]
    expect payment_shown(producer, paid) == ["₦1,000", "₦300 overpaid"]
    expect payment_shown(bola, own).is_empty()
    expect ada.post_call(Server.greetings.one(id)).contains("paid")
    expect not bola.post_call(Server.greetings.one(id)).contains("paid")

    office = producer.open_tab("/payments")
    office.click("Paid for Mama Ngozi")
    expect bill_of(ada, id).paid == 1000
    office.click("Paid for Mama Ngozi")
    expect bill_of(ada, id).paid is none
  })
}

test "a tick that a raise overtakes records only the cost that the producer saw" {
  play(() => {
    producer = signed_in("admin")
    (ada, id) = new_host("Ada", list_segment(producer, slot_on(speed: 60, price: 100)))
    office = producer.open_tab("/payments")
    office.set_network(:late_request(2s))
    office.click("Paid for Mama Ngozi")
    book(ada, id, 50)
    wait(10s)
    expect bill_of(ada, id) == Bill { price: 100, cost: 5000, paid: 900 }
  })
}

test "what was paid outlasts a note, an edit and canceling, after which nobody is asked to pay" {
  play(() => {
    producer = signed_in("admin")
    segment = list_segment(producer, slot_on(speed: 60, price: 100))
    (ada, id) = new_host("Ada", segment)
    producer.send(Server.payments.set_paid(id, true, 900))
    book(ada, id, 10)
    send_piece_back(producer, id, 0, "Which town?")
    reword_introduction(ada, id, Introduction { celebrant: "Mama" })
    ada.send(Server.rebooking.cancel(id, Seen.of(segment)))
    expect bill_of(ada, id) == Bill { price: 100, cost: 1000, paid: 900 }
    expect not ada.open_tab("/greetings/{id}").is_visible("Ask the station how to pay.")
  })
}

// ## Unpaid orders

// Returns the ids of their orders for Tuesday, Wednesday and Thursday.
fn order_three(host: TestClient, segments: [Text]) -> List<Text> {
  segments[..3].map(segment => place_order(host, segment))
}

fn four_mornings(producer: TestClient) -> List<Text> {
  slots = List.filled_by(4, i => slot_on(2 + i, at: "07:00", length: 180, speed: 60, price: 100))
  slots.map(slot => list_segment(producer, slot))
}

const three_unpaid = "You have money to pay on 3 greetings in coming segments."

type Relief = paid | overpaid | canceled | started

test "a listener with money to pay on three coming greetings can't order another" {
  play(() => {
    (producer, ada) = (signed_in("admin"), joined("ada"))
    segments = four_mornings(producer)
    first = copy order_three(ada, segments)[0]
    form = order_form(ada, segments[3])
    form.click("Order this greeting")
    expect form.has_text(css("form"), three_unpaid)
    form.close()

    relief: Relief = each(:paid, :overpaid, :canceled, :started)
    match relief {
      :paid => producer.send(Server.payments.set_paid(first, true, 900))
      :overpaid => producer.send(Server.payments.set_paid(first, true, 1000))
      :canceled => ada.send(Server.rebooking.cancel(first, Seen.of(segments[0])))
      :started => wait(21h)
    }

    expect place_order(ada, segments[3], words: 151) fails e and e.field == "words"
    _ = place_order(ada, segments[3], words: 150)
  })
}

test "a raise after a tick is money to pay, and one greeting can still be moved" {
  play(() => {
    (producer, ada) = (signed_in("admin"), joined("ada"))
    segments = four_mornings(producer)
    ids = order_three(ada, segments)
    producer.send(Server.payments.set_paid(ids[0], true, 900))
    book(ada, ids[0], 10)
    expect place_order(ada, segments[3]) fails e and e.message.starts_with(three_unpaid)
    move_as(ada, ids[0], segments[0], segments[3])
  })
}

test "the limit leaves out producers, other people's orders and greetings that cost nothing" {
  play(() => {
    (producer, ada) = (signed_in("admin"), joined("ada"))
    segments = four_mornings(producer)
    for id in order_three(producer, segments) {
      _ = ada.send(Server.lines.add(code_of(producer, id), long_life("Ada")))
    }

    _ = order_three(
      ada,
      List.filled_by(3, i => list_segment(producer, slot_on(6 + i, speed: 60, price: 0))),
    )
    for host in [producer, ada] { _ = place_order(host, segments[3]) }
  })
}
