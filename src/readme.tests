// The example in README.md, step by step. Change the two together.
import test_tabs { css }
import server/scenarios { becomes_true }
import ./account { joined, signed_in }
import ./main { play }

test "a first greeting goes from a new segment to the air" with scenarios, test_tabs {
  play(() => {
    studio = signed_in("admin").open_tab("/")
    studio.click("Studio")
    studio.click("New segment")
    studio.type("Price per word (₦)", "100")
    studio.click("Add")
    expect studio.is_visible("180 seconds free")

    ada = joined("ada").open_tab("/")
    ada.click("Order for Tuesday 2 March 2027, 7:00 am")
    ada.type("Whose birthday is it?", "Mama Ngozi")
    ada.type("Who is it from?", "Ada")
    ada.type("Your message", "Long life")
    ada.type("Your phone number", "0803 555 0142")
    expect ada.is_visible("9 words · 4 seconds")
    ada.type("Words to book", "14")
    expect ada.is_visible("Holds 6 seconds · costs ₦1,400")
    ada.click("Order this greeting")
    expect ada.is_visible("Not approved yet")

    bola = joined("bola").open_tab("/")
    bola.type("Have a code?", ada.texts(css(".code"))[0])
    bola.click("Add my line")
    bola.type("Who is it from?", "Bola")
    bola.type("Your message", "Many more years")
    expect bola.is_visible("5 words · adds 2 seconds")
    bola.click("Send to the producer")

    studio.click("Tuesday 2 March 2027, 7:00 am")
    expect studio.is_visible("Adds 6 seconds") and studio.is_visible("Approve all 3")
    studio.click("Approve all for Mama Ngozi")
    expect studio.texts(css("#running-order .script p"))
      == ["Happy birthday to Mama Ngozi!", "From Ada: Long life", "From Bola: Many more years"]
    expect studio.is_visible("174 seconds free")

    studio.click("Go on air")
    studio.click("Mark Mama Ngozi as read")
    studio.click("Yes, it's read")
    expect becomes_true(5s, () => ada.is_visible("Read on air"))
    expect ada.is_visible("14 words · 6 seconds") and ada.is_visible("₦1,400 at ₦100 a word")
    expect ada.is_visible("Not paid yet")
  })
}
