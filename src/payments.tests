import calls { Seen }
import test_tabs { css }
import extra/data_table { Query }
import server/scenarios { TestClient, becomes_true, wait }
import ../share/wording { Introduction, for_the_couple, line_of }
import ./account { joined, signed_in }
import ./greetings
import ./helpers {
  Family, bill_of, book, code_of, family, list_segment, long_life, move_as, new_host,
  reword_introduction, send_order, send_piece_back, slot_on,
}
import ./lines
import ./main { play }
import ./orders { Phone, Request }
import ./rebooking
import ./schedule

with scenarios, test_tabs

test "a host is told how to pay, and then that they have" {
  play(() => {
    Family { producer, ada, bola, segment, id, .. } = family()
    (office, phone) = (producer.open_tab("/payments"), ada.open_tab("/greetings/{id}"))
    expect phone.is_visible("Ask the station how to pay.")
    office.click("Say how to pay")
    office.type("Where and how to pay", "₦2,000 at the front desk.")
    office.click("Save")
    expect becomes_true(5s, () => phone.is_visible("₦2,000 at the front desk."))
    expect ada.open_tab("/order/{segment}").is_visible("₦2,000 at the front desk.")

    producer.open_tab("/studio/{segment}").click("Paid for Mama Ngozi")
    expect becomes_true(5s, () => phone.texts(css("#payment .badge")) == ["Paid"])
    expect bola.open_tab("/greetings/{id}").count(css("#payment")) == 0
  })
}

test "a host can't tick their own order, or redirect payments" {
  play(() => {
    Family { ada, id, .. } = family()
    expect ada.send(Server.payments.set_paid(id, true, 0)) fails e and e.kind is :forbidden
    expect ada.send(Server.payments.set_how_to_pay(Edit.of("", "Pay Ada."))) fails e
      and e.kind is :forbidden
  })
}

// ## Costs and ticks

fn payment_shown(reader: TestClient, address: Str) -> List<Text> {
  tab = reader.open_tab(address)
  shown = tab.texts(css("#payment .badge, .bill .badge, .price"))
  tab.close()
  shown
}

test "a greeting keeps its price, and a tick records the cost until it's ticked again" {
  play(() => {
    (producer, bola) = (signed_in("admin"), joined("bola"))
    segment = list_segment(producer, slot_on(speed: 60, price: 100))
    (ada, id) = new_host("Ada", segment)
    _ = bola.send(Server.lines.add(code_of(ada, id), long_life("Bola")))
    own = "/greetings/{id}"
    (paid, unpaid) = ("/payments?filter=is_paid:true", "/payments?filter=is_paid:false")
    expect payment_shown(ada, own) == ["Not paid yet", "₦900 at ₦100 a word"]
    desk = producer.open_tab("/studio/{segment}")
    desk.click("Paid for Mama Ngozi")
    dearer = Edit.of(slot_on(speed: 60, price: 100), slot_on(speed: 60, price: 200))
    _ = producer.send(Server.schedule.change(segment, dearer))
    expect payment_shown(ada, own) == ["Paid", "₦900 at ₦100 a word"]

    tab = ada.open_tab(own)
    tab.click("Change the booking")
    tab.type("Words to book", "13")
    expect tab.texts(css(".hold")) == ["Holds 13 seconds · costs ₦1,300"]
    tab.click("Save")
    expect payment_shown(ada, own) == ["₦400 to pay", "₦1,300 at ₦100 a word"]
    for address in [unpaid, "/studio/{segment}"] {
      expect payment_shown(producer, address) == ["₦1,300", "₦400 to pay"]
    }

    expect payment_shown(producer, paid).is_empty()
    producer.open_tab(unpaid).click("Paid for Mama Ngozi")
    expect payment_shown(producer, paid) == ["₦1,300"]
      and payment_shown(producer, unpaid).is_empty()

    book(ada, id, 10)
    move_as(ada, id, segment, list_segment(producer, slot_on(3, speed: 60, price: 500)))
    expect payment_shown(ada, own) == ["₦300 overpaid", "₦1,000 at ₦100 a word"]
    expect payment_shown(producer, paid) == ["₦1,000", "₦300 overpaid"]
    expect payment_shown(bola, own).is_empty()
    expect ada.post_call(Server.greetings.one(id)).contains("paid")
    expect not bola.post_call(Server.greetings.one(id)).contains("paid")

    office = producer.open_tab("/payments")
    office.click("Paid for Mama Ngozi")
    expect bill_of(ada, id).paid == 1000
    office.click("Paid for Mama Ngozi")
    expect bill_of(ada, id).paid is none
  })
}

test "a tick that a raise overtakes records only the cost that the producer saw" {
  play(() => {
    producer = signed_in("admin")
    (ada, id) = new_host("Ada", list_segment(producer, slot_on(speed: 60, price: 100)))
    office = producer.open_tab("/payments")
    office.set_network(:late_request(2s))
    office.click("Paid for Mama Ngozi")
    book(ada, id, 50)
    wait(10s)
    expect bill_of(ada, id) == Bill { price: 100, cost: 5000, paid: 900 }
  })
}

test "the producer's note outlasts a tick, and taking the tick off" {
  play(() => {
    producer = signed_in("admin")
    segment = list_segment(producer, slot_on(length: 600, speed: 60, price: 100))
    (ada, id) = new_host("Ada", segment)
    send_piece_back(producer, id, 0, "Which town?")
    office = producer.open_tab("/payments")
    for badge in ["Paid", "Not paid yet"] {
      office.click("Paid for Mama Ngozi")
      tab = ada.open_tab("/greetings/{id}")
      expect tab.texts(css("#payment .badge")) == [badge]
      expect tab.is_visible("The producer says: Which town?")
    }
  })
}

test "what was paid outlasts a note, an edit and canceling, after which nobody is asked to pay" {
  play(() => {
    producer = signed_in("admin")
    segment = list_segment(producer, slot_on(speed: 60, price: 100))
    (ada, id) = new_host("Ada", segment)
    producer.send(Server.payments.set_paid(id, true, 900))
    book(ada, id, 10)
    send_piece_back(producer, id, 0, "Which town?")
    reword_introduction(ada, id, Introduction { celebrant: "Mama" })
    ada.send(Server.rebooking.cancel(id, Seen.of(segment)))
    expect bill_of(ada, id) == Bill { price: 100, cost: 1000, paid: 900 }
    expect not ada.open_tab("/greetings/{id}").is_visible("Ask the station how to pay.")
  })
}

// ## Finding an order

test "the table finds an order by phone or by payment, even a canceled one" {
  play(() => {
    Family { producer, ada, bola, segment, id, .. } = family()
    request = Request {
      introduction: for_the_couple(),
      line: line_of("bola", 4),
      phone: "0701 222 3333",
    }

    _ = send_order(bola, segment, request)
    ada.send(Server.rebooking.cancel(id, Seen.of(segment)))

    tab = producer.open_tab("/payments")
    expect tab.texts(css("tbody td")) == [
      "Femi and Zainab",
      "bola",
      "0701 222 3333",
      "Tuesday 2 March 2027, 6:45 am",
      "Not approved yet",
      "₦0 Paid",
      "Mama Ngozi",
      "ada",
      "0803 555 0142",
      "",
      "Canceled",
      "₦0 Paid",
    ]
    tab.click("Paid for Mama Ngozi")
    tab.visit("/payments?filter=is_paid:false")
    expect tab.texts(css("tbody td:first-child")) == ["Femi and Zainab"]
    tab.visit("/payments")
    tab.type("Search", "08035550142")
    wait(2s)
    expect tab.texts(css("tbody td:first-child")) == ["Mama Ngozi"]
      and tab.is_checked("Paid for Mama Ngozi")
  })
}

fn order_with_phone(host: TestClient, segment_id: Str, phone: Phone) -> Text {
  request = Request { introduction: for_the_couple(), line: line_of("bola", 4), phone }
  send_order(host, segment_id, request)
}

fn found_by(producer: TestClient, search: Str) -> List<Text> {
  producer.send(Server.payments.orders(Query { search })).rows.map(row => row.id)
}

test "an order is found only if it matches every part of the search" {
  play(() => {
    producer = signed_in("admin")
    segment = list_segment(producer, slot_on(length: 600, speed: 60, price: 100))
    (_, id) = new_host("Ada", segment)
    for search in ["Ngozi 0803", "ada ngozi"] { expect found_by(producer, search) == [id] }
    for search in ["Ngozi 0909", "Bola 0803"] { expect found_by(producer, search).is_empty() }
  })
}

test "a payment's phone number finds an order that was typed with dashes and +234" {
  play(() => {
    Family { producer, bola, segment, .. } = family()
    id = order_with_phone(bola, segment, "+234 701-222-3333")
    expect found_by(producer, "07012223333") == [id]
  })
}

table Prefix    | typed: Str {
  national      | "0"
  international | "+234"
  no_plus       | "234"
  dialed_abroad | "00234"
  both          | "+234 (0)"
}

table Separator | typed: Str {
  nothing       | ""
  space         | " "
  dash          | "-"
  dot           | "."
  no_break      | "\u{a0}"
}

fn spelled(spelling: (Prefix, Separator), last_four: Str) -> Phone {
  (prefix, separator) = spelling
  groups: List<Text> = ["701", "222", last_four]
  Phone.of("{prefix.typed}{groups.join(separator.typed)}") else panic("not a phone number")
}

test "any spelling of a number finds any other, and no other number" (
  typed: (Prefix, Separator),
  searched: (Prefix, Separator),
) {
  set_time_limit(5m)
  play(() => {
    Family { producer, bola, segment, .. } = family()
    id = order_with_phone(bola, segment, spelled(typed, "3333"))
    expect found_by(producer, spelled(searched, "3333")) == [id]
    expect found_by(producer, "Zainab {spelled(searched, "3333")}") == [id]
    expect found_by(producer, spelled(searched, "3334")).is_empty()
    expect found_by(producer, "Ngozi {spelled(searched, "3333")}").is_empty()
  })
}
