// A form sends what it shows, and what's in it stays until its user changes that. A word takes a
// second here, and costs ₦100.
import test_tabs { css }
import server/scenarios
import ./account { joined, signed_in }
import ./greetings
import ./main { play }
import ./selling { bill_of, newest_of, on_sale, order_form, priced }

with scenarios, test_tabs

const words_field = "Words to book"

test "a typed number stays while the wording grows past it, and is then refused as too few" {
  play(() => {
    ada = joined("ada")
    form = order_form(ada, "Ada", on_sale(signed_in("admin"), priced(length: 600)))
    form.type(words_field, "10")
    form.type("Your message", "Long life and")
    form.type("Your message", "Long life and good health to you and all your children")
    expect form.value(words_field) == "10"
    expect form.texts(css(".hold")) == ["Holds 10 seconds · costs ₦1,000"]
    form.click("Order this greeting")
    expect form.is_visible("Your introduction and line need 18 words.")
    expect ada.send(Server.greetings.mine()).is_empty()
  })
}

test "a typed number is booked, though the wording needed just that many for a moment" {
  play(() => {
    bola = joined("bola")
    form = order_form(bola, "Bola", on_sale(signed_in("admin"), priced(length: 600)))
    form.type(words_field, "15")
    form.type("Your message", "Long life and good health to you always")
    form.type("Your message", "Long life")
    form.click("Order this greeting")
    id = newest_of(bola)
    expect bola.send(Server.greetings.one(id)).celebration.allowance?.booked == 15
    expect bill_of(bola, id).cost == 1500
  })
}
