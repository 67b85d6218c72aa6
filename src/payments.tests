import calls { Seen }
import test_tabs { css }
import extra/data_table { Query }
import server/scenarios { TestClient, becomes_true, wait }
import ../share/wording { for_the_couple, line_of }
import ./helpers { Family, family, send_order }
import ./main { play }
import ./orders { Phone, Request }
import ./rebooking

with scenarios

test "a host is told how to pay, and then that they have" with test_tabs {
  play(() => {
    Family { producer, ada, bola, segment, id, .. } = family()
    (office, phone) = (producer.open_tab("/payments"), ada.open_tab("/greetings/{id}"))
    expect phone.is_visible("Ask the station how to pay.")
    office.click("Say how to pay")
    office.type("Where and how to pay", "₦2,000 at the front desk.")
    office.click("Save")
    expect becomes_true(5s, () => phone.is_visible("₦2,000 at the front desk."))
    expect ada.open_tab("/order/{segment}").is_visible("₦2,000 at the front desk.")

    producer.open_tab("/studio/{segment}").click("Paid for Mama Ngozi")
    expect becomes_true(5s, () => phone.texts(css("#payment .badge")) == ["Paid"])
    expect bola.open_tab("/greetings/{id}").count(css("#payment")) == 0
  })
}

test "the table finds an order by phone or by payment, even a canceled one" with test_tabs {
  play(() => {
    Family { producer, ada, bola, segment, id, .. } = family()
    request = Request {
      introduction: for_the_couple(),
      line: line_of("bola", 4),
      phone: "0701 222 3333",
    }

    _ = send_order(bola, segment, request)
    ada.send(Server.rebooking.cancel(id, Seen.of(segment)))

    tab = producer.open_tab("/payments")
    expect tab.texts(css("tbody td")) == [
      "Femi and Zainab",
      "bola",
      "0701 222 3333",
      "Tuesday 2 March 2027, 6:45 am",
      "Not approved yet",
      "₦0 Paid",
      "Mama Ngozi",
      "ada",
      "0803 555 0142",
      "",
      "Canceled",
      "₦0 Paid",
    ]
    tab.click("Paid for Mama Ngozi")
    tab.visit("/payments?filter=is_paid:false")
    expect tab.texts(css("tbody td:first-child")) == ["Femi and Zainab"]
    tab.visit("/payments")
    tab.type("Search", "08035550142")
    wait(2s)
    expect tab.texts(css("tbody td:first-child")) == ["Mama Ngozi"]
      and tab.is_checked("Paid for Mama Ngozi")
  })
}

fn order_with_phone(host: TestClient, segment_id: Str, phone: Phone) -> Text {
  request = Request { introduction: for_the_couple(), line: line_of("bola", 4), phone }
  send_order(host, segment_id, request)
}

fn found_by(producer: TestClient, search: Str) -> List<Text> {
  producer.send(Server.payments.orders(Query { search })).rows.map(row => row.id)
}

test "a payment's phone number finds an order that was typed with dashes and +234" {
  play(() => {
    Family { producer, bola, segment, .. } = family()
    id = order_with_phone(bola, segment, "+234 701-222-3333")
    expect found_by(producer, "07012223333") == [id]
  })
}

table Prefix    | typed: Str {
  national      | "0"
  international | "+234"
  no_plus       | "234"
  dialed_abroad | "00234"
  both          | "+234 (0)"
}

table Separator | typed: Str {
  nothing       | ""
  space         | " "
  dash          | "-"
  dot           | "."
  no_break      | "\u{a0}"
}

fn spelled(spelling: (Prefix, Separator), last_four: Str) -> Phone {
  (prefix, separator) = spelling
  groups: List<Text> = ["701", "222", last_four]
  Phone.of("{prefix.typed}{groups.join(separator.typed)}") else panic("not a phone number")
}

test "any spelling of a number finds any other, and no other number" (
  typed: (Prefix, Separator),
  searched: (Prefix, Separator),
) {
  set_time_limit(5m)
  play(() => {
    Family { producer, bola, segment, .. } = family()
    id = order_with_phone(bola, segment, spelled(typed, "3333"))
    expect found_by(producer, spelled(searched, "3333")) == [id]
    expect found_by(producer, "Zainab {spelled(searched, "3333")}") == [id]
    expect found_by(producer, spelled(searched, "3334")).is_empty()
    expect found_by(producer, "Ngozi {spelled(searched, "3333")}").is_empty()
  })
}

test "a host can't tick their own order, or redirect payments" {
  play(() => {
    Family { ada, id, .. } = family()
    expect ada.send(Server.payments.set_paid(id, true, 0)) fails e and e.kind is :forbidden
    expect ada.send(Server.payments.set_how_to_pay(Edit.of("", "Pay Ada."))) fails e
      and e.kind is :forbidden
  })
}
