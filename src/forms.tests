// A form sends what it shows, and what's in it stays until its user changes that. A word takes a
// second here, and costs ₦100.
import calls { Edit, Seen }
import test_tabs { BrowserTab, css }
import server/scenarios { TestClient, wait }
import ../share/slot { Slot }
import ./account { joined, signed_in }
import ./greetings
import ./helpers { bill_of, list_segment, new_host, newest_of, order_form, set_message, slot_on }
import ./main { play }
import ./schedule

with scenarios, test_tabs

const words_field = "Words to book"

test "a typed number stays while the wording grows past it, and is then refused as too few" {
  play(() => {
    ada = joined("ada")
    segment = list_segment(signed_in("admin"), slot_on(length: 600, speed: 60, price: 100))
    form = order_form(ada, segment)
    form.type(words_field, "10")
    form.type("Your message", "Long life and")
    form.type("Your message", "Long life and good health to you and all your children")
    expect form.value(words_field) == "10"
    expect form.texts(css(".hold")) == ["Holds 10 seconds · costs ₦1,000"]
    form.click("Order this greeting")
    expect form.is_visible("Your introduction and line need 18 words.")
    expect ada.send(Server.greetings.mine()).is_empty()
  })
}

test "a typed number is booked, though the wording needed just that many for a moment" {
  play(() => {
    bola = joined("bola")
    segment = list_segment(signed_in("admin"), slot_on(length: 600, speed: 60, price: 100))
    form = order_form(bola, segment, names: "Bola")
    form.type(words_field, "15")
    form.type("Your message", "Long life and good health to you always")
    form.type("Your message", "Long life")
    form.click("Order this greeting")
    id = newest_of(bola)
    expect bola.send(Server.greetings.one(id)).celebration.allowance?.booked == 15
    expect bill_of(bola, id).cost == 1500
  })
}

// The rest of the wording has 7 words, so these often need just the number that's typed.
type MessageWords = Int where 1 <= it <= 4
type TypedWords = Int where 8 <= it <= 11
type Entry = message(MessageWords) | number(TypedWords) | no_number

test "an order books the number in its form, at the cost that's shown" (entries: [Entry; 6]) {
  set_time_limit(5m)
  play(() => {
    ada = joined("ada")
    segment = list_segment(signed_in("admin"), slot_on(length: 600, speed: 60, price: 100))
    form = order_form(ada, segment)
    var needed = 9, typed: Text? = none
    for entry in entries {
      match entry {
        :message(words) => {
          form.type("Your message", "joy ".repeat(words))
          needed = 7 + words
        }
        :number(words) => typed = "{words}"
        :no_number => typed = ""
      }

      if entry is not :message(_) { form.type(words_field, typed else "") }
      expect form.value(words_field) == (typed else "{needed}")
      expect form.texts(css(".hold")) == match form.value(words_field).to_int() {
        some(words) => ["Holds {words} seconds · costs ₦{(words * 100).with_commas()}"]
        none => []
      }
    }

    shown = form.value(words_field).to_int() else 0
    form.click("Order this greeting")
    if shown < needed {
      expect ada.send(Server.greetings.mine()).is_empty()
    } else {
      expect bill_of(ada, newest_of(ada)).cost == shown * 100
    }
  })
}

test "the cost is shown however the number is written" {
  play(() => {
    ada = joined("ada")
    segment = list_segment(signed_in("admin"), slot_on(length: 600, speed: 60, price: 100))
    form = order_form(ada, segment)
    form.type(words_field, each("010", "\u{a0}10 ", "１０", "١٠"))
    expect form.texts(css(".hold")) == ["Holds 10 seconds · costs ₦1,000"]
    form.click("Order this greeting")
    expect bill_of(ada, newest_of(ada)).cost == 1000
  })
}

// ## Other people's changes

// These add something. A form that edits a saved value shows another's change, and asks about it.
type Form = new_segment | begun_segment | order | move

const segment_fields: List<Text> = [
  "Name",
  "Day",
  "Starts (WAT)",
  "Length in seconds",
  "Words a minute",
  "Price per word (₦)",
  "Sponsor's message (optional)",
  "Mornings in a row",
]

// Returns the tab that it's open in, and its fields.
fn Form.open(self, producer: TestClient, segment_id: Str) -> (BrowserTab, List<Text>) {
  match self {
    :new_segment | :begun_segment => {
      tab = producer.open_tab("/studio")
      tab.click("New segment")
      if self is :begun_segment { tab.type("Mornings in a row", "5") }
      (tab, segment_fields)
    }
    :order => (order_form(joined("ada"), segment_id), ["Segment", words_field])
    :move => {
      (ada, id) = new_host("Ada", segment_id)
      tab = ada.open_tab("/greetings/{id}")
      tab.click("More for Mama Ngozi")
      tab.click("Move to another segment…")
      (tab, ["New segment"])
    }
  }
}

type Change = adds_a_segment | retimes_the_last | changes_its_message | deletes_it

test "no field changes by itself, whatever a producer does to the schedule meanwhile" {
  set_time_limit(2m)
  play(() => {
    producer = signed_in("admin")
    first = list_segment(producer, slot_on(3, speed: 60, price: 100))
    _ = list_segment(producer, slot_on(4, speed: 60, price: 100))
    last_slot = slot_on(5, length: 90, speed: 60, price: 200)
    last = list_segment(producer, last_slot, "Drink Zobo Fresh")
    form: Form = each(:new_segment, :begun_segment, :order, :move)
    (tab, fields) = form.open(producer, first)
    opened_with = fields.map(field => tab.value(field))

    other = Slot { ..slot_on(length: 30, speed: 90, price: 500), name: "Dawn Chorus" }
    change: Change = each(:adds_a_segment, :retimes_the_last, :changes_its_message, :deletes_it)
    match change {
      :adds_a_segment => _ = list_segment(producer, other, "Bank with Unity")
      :retimes_the_last =>
        _ = producer.send(Server.schedule.change(last, Edit.of(last_slot, other)))
      :changes_its_message => set_message(producer, last, "Bank with Unity")
      :deletes_it => producer.send(Server.schedule.delete(last, Seen.of(last_slot)))
    }

    wait(1m)
    expect fields.map(field => tab.value(field)) == opened_with
  })
}
