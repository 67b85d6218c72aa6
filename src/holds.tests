// The seconds that bookings hold in a segment, and those that stay free.
import calls { Edit, Seen }
import test_tabs { css }
import server/scenarios
import ./account { signed_in }
import ./helpers {
  approve_waiting, book, list_segment, new_host, newest_of, order_form, seconds_free, slot_on,
}
import ./main { play }
import ./rebooking
import ./schedule

test "each booking holds its own seconds, approved or not, and they may fill the segment" {
  scripts = if each(true, false) { two_scripts() } else { [] }
  expect Segment.fitting(slot_on(length: 20), scripts, booked(21, 11), "").seconds_free() == 3
  expect Segment.fitting(slot_on(length: 17), scripts, booked(21, 11), "").seconds_free() == 0
  expect Segment.fitting(slot_on(length: 16), scripts, booked(21, 11), "") fails e
    and e.message == "The holds would run 1 second over the segment."
}

test "a greeting's words can't go beyond its booking, and a shared introduction is the first one's" {
  expect Segment.fitting(slot_on(), two_scripts(), booked(15, 9), "") fails e
    and e.message == "That would be 2 words over the booking."

  shared = joined(two_scripts(), "couple", "mama")
  expect Segment.fitting(slot_on(), shared, booked(15, 4), "").seconds_free() == 50
  expect Segment.fitting(slot_on(), shared, booked(14, 11), "") fails e
    and e.message == "That would be 1 word over the booking."
}

test "wording that no booking covers is rounded up once for each script" {
  expect Segment.fitting(slot_on(), two_scripts(), Map(), "").seconds_free() == 46
  shared = Segment.fitting(slot_on(), joined(two_scripts(), "couple", "mama"), Map(), "")
  expect shared.seconds_free() == 50
  expect shared.with_hold("couple", 5).seconds_free() == 49
}

test "a greeting can leave a full segment, where the introduction that it leaves holds its own" {
  shared = joined(two_scripts(), "couple", "mama")
  full = Segment.fitting(slot_on(length: 10), shared, booked(15, 4), "")
  left = full.without_placement("mama")
  expect full.seconds_free() == 0 and left.seconds_free() == 5
  expect left.scripts[0].words_of("couple") == 4
  expect left.without_placement("couple").seconds_free() == 10
}

// ## On the server

test "an order holds its seconds at once, so a segment isn't sold beyond its length"
    with scenarios, test_tabs {
  play(() => {
    (producer, ada, bola) = (signed_in("admin"), account.joined("ada"), account.joined("bola"))
    segment = list_segment(producer, slot_on(length: 30, speed: 60, price: 100))
    form = order_form(ada, segment)
    expect form.value("Words to book") == "9"
    expect form.has_text(css("form"), "Leave some words for relatives")
    form.type("Words to book", "20")
    expect form.texts(css(".hold")) == ["Holds 20 seconds · costs ₦2,000"]
    form.click("Order this greeting")
    expect bola.open_tab("/").texts(css(".meter p")) == ["10 seconds free of 0:30"]
    desk = producer.open_tab("/studio/{segment}")
    expect desk.texts(css(".airtime .left")) == ["10 seconds free", "30 seconds left"]

    second = order_form(bola, segment, names: "Bola")
    for (words, refusal) in [("8", "line need 9 words."), ("11", "10 free. That's 1 too few.")] {
      second.type("Words to book", words)
      second.click("Order this greeting")
      expect second.has_text(css("form"), refusal)
    }

    second.type("Words to book", "10")
    second.click("Order this greeting")
    expect new_host("Chidi", segment) fails e and e.message.contains("That's 9 too few.")
    for host in [bola, ada] { approve_waiting(producer, newest_of(host)) }
    desk.reload()
    expect desk.texts(css(".airtime .left")) == ["0 seconds free", "12 seconds left"]
  })
}

test "holds are rounded up one by one, which limits a raise and a change of timing"
    with scenarios, test_tabs {
  play(() => {
    (producer, was) = (signed_in("admin"), slot_on(length: 10, speed: 150, price: 100))
    segment = list_segment(producer, was)
    ((ada, id), _) = (new_host("Ada", segment, words: 11), new_host("Bola", segment, words: 11))
    expect seconds_free(producer, segment) == 0
    book(ada, id, 12)
    expect book(ada, id, 13) fails e
      and e.message == "That needs 1 second more than the segment has free."
    for tighter in [Slot { ..was, length: 9 }, Slot { ..was, speed: 140 }] {
      expect producer.send(Server.schedule.change(segment, Edit.of(was, tighter))) fails e
        and e.message == "The holds would run 1 second over the segment."
    }

    _ = producer.send(Server.schedule.change(segment, Edit.of(was, Slot { ..was, speed: 144 })))
  })
}

test "a segment that's full has no link to order, until a greeting is canceled"
    with scenarios, test_tabs {
  play(() => {
    segment = list_segment(signed_in("admin"), slot_on(length: 9, speed: 60, price: 100))
    (ada, id) = new_host("Ada", segment)
    tab = account.joined("bola").open_tab("/")
    expect tab.texts(css(".day :is(a, .meter strong)")) == ["Full"]
    ada.send(Server.rebooking.cancel(id, Seen.of(segment)))
    tab.reload()
    expect tab.texts(css(".day :is(a, .meter strong)")) == ["Order", "9 seconds free"]
  })
}
