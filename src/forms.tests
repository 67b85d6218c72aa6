// A form sends what it shows, and what's in it stays until its user changes that. A word takes a
// second here, and costs ₦100.
import test_tabs { css }
import server/scenarios
import ./account { joined, signed_in }
import ./greetings
import ./main { play }
import ./selling { bill_of, newest_of, on_sale, order_form, priced }

with scenarios, test_tabs

const words_field = "Words to book"

test "a typed number stays while the wording grows past it, and is then refused as too few" {
  play(() => {
    ada = joined("ada")
    form = order_form(ada, "Ada", on_sale(signed_in("admin"), priced(length: 600)))
    form.type(words_field, "10")
    form.type("Your message", "Long life and")
    form.type("Your message", "Long life and good health to you and all your children")
    expect form.value(words_field) == "10"
    expect form.texts(css(".hold")) == ["Holds 10 seconds · costs ₦1,000"]
    form.click("Order this greeting")
    expect form.is_visible("Your introduction and line need 18 words.")
    expect ada.send(Server.greetings.mine()).is_empty()
  })
}

test "a typed number is booked, though the wording needed just that many for a moment" {
  play(() => {
    bola = joined("bola")
    form = order_form(bola, "Bola", on_sale(signed_in("admin"), priced(length: 600)))
    form.type(words_field, "15")
    form.type("Your message", "Long life and good health to you always")
    form.type("Your message", "Long life")
    form.click("Order this greeting")
    id = newest_of(bola)
    expect bola.send(Server.greetings.one(id)).celebration.allowance?.booked == 15
    expect bill_of(bola, id).cost == 1500
  })
}

// The rest of the wording has 7 words, so these often need just the number that's typed.
type MessageWords = Int where 1 <= it <= 4
type TypedWords = Int where 8 <= it <= 11
type Entry = message(MessageWords) | number(TypedWords) | no_number

test "an order books the number in its form, at the cost that's shown" (entries: [Entry; 6]) {
  set_time_limit(5m)
  play(() => {
    ada = joined("ada")
    form = order_form(ada, "Ada", on_sale(signed_in("admin"), priced(length: 600)))
    var needed = 9, typed: Text? = none
    for entry in entries {
      match entry {
        :message(words) => {
          form.type("Your message", "joy ".repeat(words))
          needed = 7 + words
        }
        :number(words) => typed = "{words}"
        :no_number => typed = ""
      }

      if entry is not :message(_) { form.type(words_field, typed else "") }
      expect form.value(words_field) == (typed else "{needed}")
      expect form.texts(css(".hold")) == match form.value(words_field).to_int() {
        some(words) => ["Holds {words} seconds · costs ₦{(words * 100).with_commas()}"]
        none => []
      }
    }

    shown = form.value(words_field).to_int() else 0
    form.click("Order this greeting")
    if shown < needed {
      expect ada.send(Server.greetings.mine()).is_empty()
    } else {
      expect bill_of(ada, newest_of(ada)).cost == shown * 100
    }
  })
}

test "the cost is shown however the number is written" {
  play(() => {
    ada = joined("ada")
    form = order_form(ada, "Ada", on_sale(signed_in("admin"), priced(length: 600)))
    form.type(words_field, each("010", "\u{a0}10 ", "１０", "١٠"))
    expect form.texts(css(".hold")) == ["Holds 10 seconds · costs ₦1,000"]
    form.click("Order this greeting")
    expect bill_of(ada, newest_of(ada)).cost == 1000
  })
}
