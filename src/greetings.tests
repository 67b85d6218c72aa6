import calls { Edit, Seen }
import test_tabs { css }
import server/scenarios { wait }
import ../share/wording { for_mama, for_the_couple }
import ./account { joined, signed_in }
import ./helpers { Family, approve_waiting, family, list_segment, newest_of, order_form, place_order, send_piece_back, slot_on, whole_script }
import ./main { play }
import ./orders { Particulars }
import ./schedule

with scenarios, test_tabs

// This one goes through the form by hand, since it reads the page between the fields.
test "a listener chooses a segment, sees the script as they type, and orders it" {
  play(() => {
    _ = list_segment(signed_in("admin"))
    tab = joined("ada").open_tab("/")
    tab.click("Order for Tuesday 2 March 2027, 6:45 am")
    tab.click("Wedding")
    tab.type("Who is getting married?", "Femi and Zainab")
    tab.type("Town (optional)", "Ilorin")
    tab.type("How to say the name (optional)", "ZAY-nab")
    tab.type("Who is it from?", "Aunty Ada")
    tab.type("Your message", "May your home be blessed.")
    expect tab.texts(css(".script p")) == [
      "Happy married life to Femi and Zainab in Ilorin!",
      "From Aunty Ada: May your home be blessed.",
    ]
    expect tab.texts(css(".timing")) == ["17 words · 9 seconds"]

    tab.type("Your phone number", "123")
    tab.click("Order this greeting")
    expect tab.is_visible("Enter a phone number, such as 0803 555 0142.")
    tab.type("Your phone number", "0803 555 0142")
    tab.click("Order this greeting")
    expect tab.texts(css("h1")) == ["Femi and Zainab"]
    expect tab.has_text(css("#script"), "Nothing is approved yet.")
    expect tab.texts(css("#own-line .badge")) == ["Waiting for approval"]
  })
}

test "a greeting that's too long is warned of, and then refused with its words kept" {
  play(() => {
    segment = list_segment(signed_in("admin"), slot_on(length: 4))
    tab = order_form(joined("ada"), segment, message: "Long life and health")
    expect tab.is_visible("That's 2 seconds too long for this segment.")
    tab.click("Order this greeting")
    expect tab.has_text(
      css("form"),
      "This needs 6 seconds, and that segment has 4 free. That's 2 too few.",
    )
    expect tab.value("Your message") == "Long life and health"
  })
}

const hint_field = "How to say the name (optional)"
const wednesday_choice = "Wednesday 3 March 2027, 6:45 am (60 seconds free)"

test "after a refusal, another segment is chosen on the form, and the preview follows it" {
  play(() => {
    (producer, ada) = (signed_in("admin"), joined("ada"))
    short = list_segment(producer, slot_on(at: "07:00", length: 4, speed: 60))
    roomy = list_segment(producer, slot_on(3))
    tab = order_form(ada, short)
    tab.type(hint_field, "n-GAW-zee")
    expect tab.texts(css(".timing")) == ["9 words · 9 seconds"]
    tab.click("Order this greeting")
    expect tab.has_text(
      css("form"),
      "This needs 9 seconds, and that segment has 4 free. That's 5 too few.",
    )

    expect tab.texts(css("option"))
      == ["Tuesday 2 March 2027, 7:00 am (4 seconds free)", wednesday_choice]
    tab.type("Segment", wednesday_choice)
    for (field, text) in [
      ("Whose birthday is it?", "Mama Ngozi"),
      (hint_field, "n-GAW-zee"),
      ("Who is it from?", "Ada"),
      ("Your message", "Long life"),
      ("Your phone number", "0803 555 0142"),
    ] {
      expect tab.value(field) == text
    }

    expect tab.texts(css(".timing")) == ["9 words · 5 seconds"]
    expect tab.texts(css(".meter p")) == ["60 seconds free of 1:00"]
    expect tab.count(css("form .alert")) == 0 and not tab.has_text(css("form"), "This needs")

    tab.click("Order this greeting")
    id = newest_of(ada)
    expect ada.send(Server.greetings.one(id)).celebration.listing?.id == roomy
  })
}

test "after a refusal, a shorter order is placed in the same segment" {
  play(() => {
    tab = order_form(joined("ada"), list_segment(signed_in("admin"), slot_on(length: 4)))
    tab.type(hint_field, "n-GAW-zee")
    tab.click("Order this greeting")
    tab.type("Your message", "Joy")
    tab.click("Order this greeting")
    expect tab.texts(css("h1")) == ["Mama Ngozi"]
  })
}

test "a link to a segment that has started says so, and offers the others" {
  play(() => {
    (producer, ada) = (signed_in("admin"), joined("ada"))
    (tuesday, _) = (list_segment(producer), list_segment(producer, slot_on(3)))
    wait(21h)
    tab = ada.open_tab("/order/{tuesday}")
    expect tab.is_visible(Mishap.started.refusal)
    expect tab.texts(css("option")) == ["Choose another segment", wednesday_choice]
  })
}

table Mishap | refusal: Str {
  shortened  | "This needs 5 seconds, and that segment has 4 free. That's 1 too few."
  repeated   | "You've already ordered that greeting for this segment."
  started    | "That segment has started, so it takes no more greetings."
  deleted    | "That segment has been deleted."
}

test "whatever is wrong with its segment, a typed order can be placed in another" {
  play(() => {
    (producer, ada, soon) = (signed_in("admin"), joined("ada"), slot_on(1, "10:05"))
    first = list_segment(producer, soon)
    second = list_segment(producer, slot_on(3))
    tab = order_form(ada, first)
    tab.type(hint_field, "n-GAW-zee")

    mishap: Mishap = each(:shortened, :repeated, :started, :deleted)
    match mishap {
      :shortened =>
        _ = producer.send(Server.schedule.change(first, Edit.of(soon, Slot { ..soon, length: 4 })))
      :repeated => _ = place_order(ada, first)
      :started => wait(5m)
      :deleted => producer.send(Server.schedule.delete(first, Seen.of(soon)))
    }

    // Any change makes the page load its segments again.
    _ = list_segment(producer, slot_on(4))
    wait(5s)
    tab.click("Order this greeting")
    expect tab.has_text(css("form"), mishap.refusal)
    tab.type("Segment", wednesday_choice)
    expect not tab.screen().contains(mishap.refusal)
    tab.click("Order this greeting")

    placed = ada.send(Server.greetings.one(newest_of(ada)))
    expect placed.celebration.listing?.id == second
    expect placed.celebration.introduction
      == Introduction { ..for_mama(), pronunciation: "n-GAW-zee" }
    expect placed.line?.line == Line { names: "Ada", message: "Long life" }
  })
}

test "a listener's list has their own greetings, newest first" {
  play(() => {
    (ada, segment) = (joined("ada"), list_segment(signed_in("admin")))
    expect ada.open_tab("/greetings").has_text(css(".empty"), "will be here")
    _ = place_order(ada, segment)
    _ = place_order(joined("bola"), segment, Introduction { celebrant: "Chief Obi" })
    _ = place_order(ada, segment, for_the_couple())
    expect ada.open_tab("/greetings").texts(css(".cards a")) == ["Femi and Zainab", "Mama Ngozi"]
  })
}

test "a host's edit of the introduction waits for approval, and answers a note" {
  play(() => {
    Family { producer, ada, id, .. } = family(words: 17)
    approve_waiting(producer, id)
    for town in ["Enugo", "Enugu"] {
      tab = ada.open_tab("/greetings/{id}")
      tab.click("Edit the introduction")
      tab.type("Town (optional)", town)
      tab.click("Send for approval")
      expect tab.texts(css("#introduction .badge")) == ["Edit waiting for approval"]
      expect tab.texts(css("#script .script p")) == whole_script
      if town == "Enugo" { send_piece_back(producer, id, 0, "Check the spelling.") }
    }

    approve_waiting(producer, id)
    opening = ada.open_tab("/greetings/{id}").texts(css("#script .opening"))
    expect opening == ["Happy birthday to Mama Ngozi in Enugu!"]
  })
}

test "neither a relative nor a producer can edit the introduction" {
  play(() => {
    Family { producer, bola, id, .. } = family()
    was = Particulars { introduction: for_mama(), phone: "0803 555 0142" }
    change = Edit.of(was, Particulars { ..was, introduction: for_the_couple() })
    for other in [producer, bola] {
      expect not other.open_tab("/greetings/{id}").is_visible("Edit the introduction")
      expect other.send(Server.orders.change(id, change)) fails e
        and e.message == "Only the host can change that."
    }
  })
}

test "a card says whose order it is, and whether the reader has something to change" {
  play(() => {
    Family { producer, ada, bola, id, .. } = family()
    approve_waiting(producer, id)
    send_piece_back(producer, id, 2, "Shorter, please.")
    (when, details) = ("Tuesday 2 March 2027, 6:45 am", css(".cards p, .cards .badge"))
    expect ada.open_tab("/greetings").texts(details)
      == [when, "Birthday · you ordered it", "Ready for air"]
    expect bola.open_tab("/greetings").texts(details)
      == [when, "Birthday · you added a line", "Ready for air", "Needs a change"]
  })
}
