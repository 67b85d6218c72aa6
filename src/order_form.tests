// The form for a new greeting: its preview, its choice of segment and the words that it books.
import calls { Edit, Seen }
import test_tabs { css }
import server/scenarios { wait }
import ../share/slot { Slot }
import ../share/wording { Introduction, Line, for_mama }
import ./account { joined, signed_in }
import ./greetings
import ./helpers { bill_of, list_segment, newest_of, order_form, place_order, slot_on }
import ./main { play }
import ./schedule

with scenarios, test_tabs

// This one goes through the form by hand, since it reads the page between the fields.
test "a listener chooses a segment, sees the script as they type, and orders it" {
  play(() => {
    _ = list_segment(signed_in("admin"))
    tab = joined("ada").open_tab("/")
    tab.click("Order for Tuesday 2 March 2027, 6:45 am")
    tab.click("Wedding")
    tab.type("Who is getting married?", "Femi and Zainab")
    tab.type("Town (optional)", "Ilorin")
    tab.type("How to say the name (optional)", "ZAY-nab")
    tab.type("Who is it from?", "Aunty Ada")
    tab.type("Your message", "May your home be blessed.")
    expect tab.texts(css(".script p")) == [
      "Happy married life to Femi and Zainab in Ilorin!",
      "From Aunty Ada: May your home be blessed.",
    ]
    expect tab.texts(css(".timing")) == ["17 words · 9 seconds"]

    tab.type("Your phone number", "123")
    tab.click("Order this greeting")
    expect tab.is_visible("Enter a phone number, such as 0803 555 0142.")
    tab.type("Your phone number", "0803 555 0142")
    tab.click("Order this greeting")
    expect tab.texts(css("h1")) == ["Femi and Zainab"]
    expect tab.has_text(css("#script"), "Nothing is approved yet.")
    expect tab.texts(css("#own-line .badge")) == ["Waiting for approval"]
  })
}

test "a greeting that's too long is warned of, and then refused with its words kept" {
  play(() => {
    segment = list_segment(signed_in("admin"), slot_on(length: 4))
    tab = order_form(joined("ada"), segment, message: "Long life and health")
    expect tab.is_visible("That's 2 seconds too long for this segment.")
    tab.click("Order this greeting")
    expect tab.has_text(
      css("form"),
      "This needs 6 seconds, and that segment has 4 free. That's 2 too few.",
    )
    expect tab.value("Your message") == "Long life and health"
  })
}

// ## Choosing another segment

const hint_field = "How to say the name (optional)"
const wednesday_choice = "Wednesday 3 March 2027, 6:45 am (60 seconds free)"

test "after a refusal, another segment is chosen on the form, and the preview follows it" {
  play(() => {
    (producer, ada) = (signed_in("admin"), joined("ada"))
    short = list_segment(producer, slot_on(at: "07:00", length: 4, speed: 60))
    roomy = list_segment(producer, slot_on(3))
    tab = order_form(ada, short)
    tab.type(hint_field, "n-GAW-zee")
    expect tab.texts(css(".timing")) == ["9 words · 9 seconds"]
    tab.click("Order this greeting")
    expect tab.has_text(
      css("form"),
      "This needs 9 seconds, and that segment has 4 free. That's 5 too few.",
    )

    expect tab.texts(css("option"))
      == ["Tuesday 2 March 2027, 7:00 am (4 seconds free)", wednesday_choice]
    tab.type("Segment", wednesday_choice)
    for (field, text) in [
      ("Whose birthday is it?", "Mama Ngozi"),
      (hint_field, "n-GAW-zee"),
      ("Who is it from?", "Ada"),
      ("Your message", "Long life"),
      ("Your phone number", "0803 555 0142"),
    ] {
      expect tab.value(field) == text
    }

    expect tab.texts(css(".timing")) == ["9 words · 5 seconds"]
    expect tab.texts(css(".meter p")) == ["60 seconds free of 1:00"]
    expect tab.count(css("form .alert")) == 0 and not tab.has_text(css("form"), "This needs")

    tab.click("Order this greeting")
    id = newest_of(ada)
    expect ada.send(Server.greetings.one(id)).celebration.listing?.id == roomy
  })
}

test "after a refusal, a shorter order is placed in the same segment" {
  play(() => {
    tab = order_form(joined("ada"), list_segment(signed_in("admin"), slot_on(length: 4)))
    tab.type(hint_field, "n-GAW-zee")
    tab.click("Order this greeting")
    tab.type("Your message", "Joy")
    tab.click("Order this greeting")
    expect tab.texts(css("h1")) == ["Mama Ngozi"]
  })
}

test "a link to a segment that has started says so, and offers the others" {
  play(() => {
    (producer, ada) = (signed_in("admin"), joined("ada"))
    (tuesday, _) = (list_segment(producer), list_segment(producer, slot_on(3)))
    wait(21h)
    tab = ada.open_tab("/order/{tuesday}")
    expect tab.is_visible(Mishap.started.refusal)
    expect tab.texts(css("option")) == ["Choose another segment", wednesday_choice]
  })
}

table Mishap | refusal: Str {
  shortened  | "This needs 5 seconds, and that segment has 4 free. That's 1 too few."
  repeated   | "You've already ordered that greeting for this segment."
  started    | "That segment has started, so it takes no more greetings."
  deleted    | "That segment has been deleted."
}

test "whatever is wrong with its segment, a typed order can be placed in another" {
  play(() => {
    (producer, ada, soon) = (signed_in("admin"), joined("ada"), slot_on(1, "10:05"))
    first = list_segment(producer, soon)
    second = list_segment(producer, slot_on(3))
    tab = order_form(ada, first)
    tab.type(hint_field, "n-GAW-zee")

    mishap: Mishap = each(:shortened, :repeated, :started, :deleted)
    match mishap {
      :shortened =>
        _ = producer.send(Server.schedule.change(first, Edit.of(soon, Slot { ..soon, length: 4 })))
      :repeated => _ = place_order(ada, first)
      :started => wait(5m)
      :deleted => producer.send(Server.schedule.delete(first, Seen.of(soon)))
    }

    // Any change makes the page load its segments again.
    _ = list_segment(producer, slot_on(4))
    wait(5s)
    tab.click("Order this greeting")
    expect tab.has_text(css("form"), mishap.refusal)
    tab.type("Segment", wednesday_choice)
    expect not tab.screen().contains(mishap.refusal)
    tab.click("Order this greeting")

    placed = ada.send(Server.greetings.one(newest_of(ada)))
    expect placed.celebration.listing?.id == second
    expect placed.celebration.introduction
      == Introduction { ..for_mama(), pronunciation: "n-GAW-zee" }
    expect placed.line?.line == Line { names: "Ada", message: "Long life" }
  })
}

// ## Words to book

const words_field = "Words to book"

test "the form's suggestion follows the wording until a number is typed" {
  play(() => {
    segment = list_segment(signed_in("admin"), slot_on(speed: 150, price: 100))
    form = order_form(joined("ada"), segment)
    form.type("Town (optional)", "Enugu")
    expect form.value(words_field) == "11"
      and form.texts(css(".hold")) == ["Holds 5 seconds · costs ₦1,100"]
    form.type(words_field, "30")
    if each(true, false) {
      form.reload()
    } else {
      form.type("Your message", "Long life and health")
    }

    expect form.value(words_field) == "30"
      and form.texts(css(".hold")) == ["Holds 12 seconds · costs ₦3,000"]
  })
}

test "a typed number stays while the wording grows past it, and is then refused as too few" {
  play(() => {
    ada = joined("ada")
    segment = list_segment(signed_in("admin"), slot_on(length: 600, speed: 60, price: 100))
    form = order_form(ada, segment)
    form.type(words_field, "10")
    form.type("Your message", "Long life and")
    form.type("Your message", "Long life and good health to you and all your children")
    expect form.value(words_field) == "10"
    expect form.texts(css(".hold")) == ["Holds 10 seconds · costs ₦1,000"]
    form.click("Order this greeting")
    expect form.is_visible("Your introduction and line need 18 words.")
    expect ada.send(Server.greetings.mine()).is_empty()
  })
}

test "a typed number is booked, though the wording needed just that many for a moment" {
  play(() => {
    bola = joined("bola")
    segment = list_segment(signed_in("admin"), slot_on(length: 600, speed: 60, price: 100))
    form = order_form(bola, segment, names: "Bola")
    form.type(words_field, "15")
    form.type("Your message", "Long life and good health to you always")
    form.type("Your message", "Long life")
    form.click("Order this greeting")
    id = newest_of(bola)
    expect bola.send(Server.greetings.one(id)).celebration.allowance?.booked == 15
    expect bill_of(bola, id).cost == 1500
  })
}

// The rest of the wording has 7 words, so these often need just the number that's typed.
type MessageWords = Int where 1 <= it <= 4
type TypedWords = Int where 8 <= it <= 11
type Entry = message(MessageWords) | number(TypedWords) | no_number

test "an order books the number in its form, at the cost that's shown" (entries: [Entry; 6]) {
  set_time_limit(5m)
  play(() => {
    ada = joined("ada")
    segment = list_segment(signed_in("admin"), slot_on(length: 600, speed: 60, price: 100))
    form = order_form(ada, segment)
    var needed = 9, typed: Text? = none
    for entry in entries {
      match entry {
        :message(words) => {
          form.type("Your message", "joy ".repeat(words))
          needed = 7 + words
        }
        :number(words) => typed = "{words}"
        :no_number => typed = ""
      }

      if entry is not :message(_) { form.type(words_field, typed else "") }
      expect form.value(words_field) == (typed else "{needed}")
      expect form.texts(css(".hold")) == match form.value(words_field).to_int() {
        some(words) => ["Holds {words} seconds · costs ₦{(words * 100).with_commas()}"]
        none => []
      }
    }

    shown = form.value(words_field).to_int() else 0
    form.click("Order this greeting")
    if shown < needed {
      expect ada.send(Server.greetings.mine()).is_empty()
    } else {
      expect bill_of(ada, newest_of(ada)).cost == shown * 100
    }
  })
}

test "the cost is shown however the number is written" {
  play(() => {
    ada = joined("ada")
    segment = list_segment(signed_in("admin"), slot_on(length: 600, speed: 60, price: 100))
    form = order_form(ada, segment)
    form.type(words_field, each("010", "\u{a0}10 ", "１０", "١٠"))
    expect form.texts(css(".hold")) == ["Holds 10 seconds · costs ₦1,000"]
    form.click("Order this greeting")
    expect bill_of(ada, newest_of(ada)).cost == 1000
  })
}
