// Selling airtime by the word. Each order here has an introduction of 5 words and a line of 4, and
// a word takes a second unless a test gives another speed.
import calls { Edit, Seen }
import test_tabs { BrowserTab, css }
import server/scenarios { TestClient }
import ../share/money { Price }
import ../share/slot { Slot }
import ./account { joined, signed_in }
import ./approvals { approve_waiting, script_of, seconds_free, seconds_left }
import ./greetings
import ./joins { join_to_mama }
import ./lines { code_of }
import ./main { play }
import ./orders { new_host, place_order }
import ./rebooking
import ./schedule { slot_on }
import ../share/wording

with scenarios, test_tabs

fn priced(day: Int = 2, length: Int = 60, speed: Int = 60, price: Price = 100) -> Slot {
  Slot { ..slot_on(day, "07:00", length, speed), price }
}

fn on_sale(producer: TestClient, slot: Slot = priced()) -> Text {
  producer.send(Server.schedule.add(slot, 1))
}

fn order_form(host: TestClient, name: Str, segment_id: Str) -> BrowserTab {
  tab = host.open_tab("/order/{segment_id}")
  tab.type("Whose birthday is it?", "Mama Ngozi")
  tab.type("Who is it from?", name)
  tab.type("Your message", "Long life")
  tab.type("Your phone number", "0803 555 0142")
  tab
}

fn newest_of(host: TestClient) -> Text { copy host.send(Server.greetings.mine())[0].id }

test "an order holds its seconds at once, so a segment isn't sold beyond its length" {
  play(() => {
    (producer, ada, bola) = (signed_in("admin"), joined("ada"), joined("bola"))
    segment = on_sale(producer, priced(length: 30))
    form = order_form(ada, "Ada", segment)
    expect form.value("Words to book") == "9"
    expect form.has_text(css("form"), "Leave some words for relatives")
    form.type("Words to book", "20")
    expect form.texts(css(".hold")) == ["Holds 20 seconds"]
    form.click("Order this greeting")
    expect bola.open_tab("/").texts(css(".meter p")) == ["10 seconds free of 0:30"]
    desk = producer.open_tab("/studio/{segment}")
    expect desk.texts(css(".airtime .left")) == ["10 seconds free", "30 seconds left"]

    second = order_form(bola, "Bola", segment)
    for (words, refusal) in [("8", "line need 9 words."), ("11", "10 free. That's 1 too few.")] {
      second.type("Words to book", words)
      second.click("Order this greeting")
      expect second.has_text(css("form"), refusal)
    }

    second.type("Words to book", "10")
    second.click("Order this greeting")
    expect new_host("Chidi", segment) fails e and e.message.contains("That's 9 too few.")
    for host in [bola, ada] { approve_waiting(producer, newest_of(host)) }
    desk.reload()
    expect desk.texts(css(".airtime .left")) == ["0 seconds free", "12 seconds left"]
  })
}

test "the form's suggestion follows the wording until a number is typed" {
  play(() => {
    form = order_form(joined("ada"), "Ada", on_sale(signed_in("admin"), priced(speed: 150)))
    form.type("Town (optional)", "Enugu")
    expect form.value("Words to book") == "11" and form.texts(css(".hold")) == ["Holds 5 seconds"]
    form.type("Words to book", "30")
    if each(true, false) {
      form.reload()
    } else {
      form.type("Your message", "Long life and health")
    }

    expect form.value("Words to book") == "30" and form.texts(css(".hold")) == ["Holds 12 seconds"]
  })
}

test "a listener books up to 150 words, and a producer more" {
  play(() => {
    (producer, ada) = (signed_in("admin"), joined("ada"))
    segment = on_sale(producer, priced(length: 301))
    expect place_order(ada, segment, words: 151) fails e
      and e.message == "You can book up to 150 words. For more, ask the station."
    _ = place_order(ada, segment, words: 150)
    _ = place_order(producer, segment, words: 151)
    expect seconds_free(producer, segment) == 0
  })
}

test "a booking moves with its greeting, and holds its seconds at the new speed" {
  play(() => {
    producer = signed_in("admin")
    (first, short) = (on_sale(producer), on_sale(producer, priced(3, length: 19)))
    (ada, id) = new_host("Ada", first, words: 20)
    approve_waiting(producer, id)
    for mover in [ada, producer] {
      expect mover.send(Server.rebooking.move(id, Seen.of(first), short)) fails e
        and e.message.starts_with("This needs 20 seconds, and that segment has 19 free.")
      expect script_of(ada, id) == ["Happy birthday to Mama Ngozi!", "From Ada: Long life"]
    }

    fast = on_sale(producer, priced(4, length: 10, speed: 120))
    ada.send(Server.rebooking.move(id, Seen.of(first), fast))
    expect seconds_free(producer, fast) == 0 and seconds_free(producer, first) == 60
    ada.send(Server.rebooking.cancel(id, Seen.of(fast)))
    expect seconds_free(producer, fast) == 10
  })
}

fn long_life(names: wording.Names) -> wording.Line { wording.Line { names, message: "Long life" } }

// The words booked and to spare, as this page shows them.
fn allowances(reader: TestClient, address: Str) -> List<Text> {
  tab = reader.open_tab(address)
  shown = tab.texts(css(".allowance"))
  tab.close()
  shown
}

test "the family, anyone with the code and the desk see the words booked and to spare" {
  play(() => {
    (producer, bola) = (signed_in("admin"), joined("bola"))
    segment = on_sale(producer)
    (ada, id) = new_host("Ada", segment, words: 14)
    expect allowances(ada, "/greetings/{id}") == ["14 words booked · 14 to spare"]
    approve_waiting(producer, id)
    _ = bola.send(Server.lines.add(code_of(ada, id), long_life("Bola")))
    for (reader, address) in [
      (ada, "/greetings/{id}"),
      (bola, "/greetings/{id}"),
      (joined("chidi"), "/join/{code_of(ada, id)}"),
      (producer, "/studio/{segment}"),
    ] {
      expect allowances(reader, address) == ["14 words booked · 5 to spare"]
    }
  })
}

test "a new line's warning counts the introduction, unless that's another order's" {
  play(() => {
    (producer, chidi) = (signed_in("admin"), joined("chidi"))
    segment = on_sale(producer)
    ((_, adas), (bola, bolas)) = (new_host("Ada", segment), new_host("Bola", segment))
    is_joined = each(true, false)
    approve_waiting(producer, adas)
    if is_joined { join_to_mama(producer, bolas, adas) }

    form = chidi.open_tab("/join/{code_of(bola, bolas)}")
    form.type("Who is it from?", "Chidi")
    form.type("Your message", "Long life and good health to you, Mama")
    expect form.has_text(css("form .alert"), if is_joined { "1 word over" } else { "6 words over" })
  })
}

test "a host is warned of an introduction that leaves no room for their line, and can save it" {
  play(() => {
    producer = signed_in("admin")
    (ada, id) = new_host("Ada", on_sale(producer), words: 10)
    if each(true, false) { approve_waiting(producer, id) }
    tab = ada.open_tab("/greetings/{id}")
    tab.click("Edit the introduction")
    tab.type("Whose birthday is it?", "Mama Ngozi Eze")
    expect tab.count(css("form .alert")) == 0
    tab.type("Town (optional)", "Enugu")
    expect tab.has_text(css("form .alert"), "That's 2 words over the booking.")
    tab.click("Send for approval")
    expect approve_waiting(producer, id) fails e
      and e.message == "That would be 2 words over the booking."
  })
}
