// Greetings as people type them on their phones, from the form to the approved script.
import test_tabs { css }
import server/scenarios
import ../share/airtime { Typed, typed_out }
import ../share/wording { Introduction, Line, Message }
import ./account { joined, signed_in }
import ./greetings
import ./helpers {
  approve_waiting, code_of, list_segment, newest_of, order_form, reword, script_of, seconds_left,
  send_order, slot_on,
}
import ./main { play }
import ./orders { Request }

with scenarios, test_tabs

// This has 6 words before the message.
fn for_obi(message: Message) -> Request {
  Request {
    introduction: Introduction { celebrant: "Obi" },
    line: Line { names: "Ada", message },
    phone: "0803 555 0142",
  }
}

test "words that are run together with signs and emoji each take their time" {
  play(() => {
    (producer, ada) = (signed_in("admin"), joined("ada"))
    wedding = Request {
      introduction: Introduction { occasion: :wedding, celebrant: "Mr&Mrs Okafor" },
      line: Line { names: "Mum&Dad", message: "Congrats🎉God bless you(both)" },
      phone: "0803 555 0142",
    }

    expect send_order(ada, list_segment(producer, slot_on(length: 12, speed: 60)), wedding) fails e
      and e.message.starts_with(
        "This needs 17 seconds, and that segment has 12 free. That's 5 too few."
      )
    segment = list_segment(producer, slot_on(3, length: 17, speed: 60))
    approve_waiting(producer, send_order(ada, segment, wedding))
    expect seconds_left(producer, segment) == 0
  })
}

test "emoji take no time and stay in the script, but an edit can't hide a word among them" {
  play(() => {
    (producer, ada) = (signed_in("admin"), joined("ada"))
    segment = list_segment(producer, slot_on(length: 8, speed: 60))
    id = send_order(ada, segment, for_obi("Long life 🎂 🎉 ❤️"))
    approve_waiting(producer, id)
    expect seconds_left(producer, segment) == 0
    approved = ada.open_tab("/greetings/{id}").texts(css("#script .script p"))
    expect approved == ["Happy birthday to Obi!", "From Ada: Long life 🎂 🎉 ❤️"]

    reword(ada, id, Line { names: "Ada", message: "Long❤️life🙏🏾amen" })
    expect approve_waiting(producer, id) fails e
      and e.message == "That would be 1 word over the booking."
    expect script_of(ada, id) == approved
  })
}

test "the preview shows a town, a detail and a hint that are only emoji" {
  play(() => {
    tab = joined("ada").open_tab("/order/{list_segment(signed_in("admin"), slot_on(speed: 60))}")
    tab.type("Whose birthday is it?", "Obi")
    tab.type("Town (optional)", "🇳🇬")
    tab.type("A few words about them (optional)", "👑")
    tab.type("How to say the name (optional)", "🎶")
    expect tab.texts(css(".script > *")) == ["Happy birthday to Obi 🇳🇬, 👑!", "Say it: 🎶"]
    expect tab.texts(css(".timing")) == ["4 words · 4 seconds"]
  })
}

test "a name or a message of only signs and emoji is refused, as a blank one is" {
  play(() => {
    ada = joined("ada")
    segment = list_segment(signed_in("admin"), slot_on(speed: 60))
    tab = order_form(ada, segment, celebrant: "Obi")
    (field, typed, refusal) = each(
      ("Your message", "🎂🎉", "A message needs a word for the presenter to read."),
      ("Who is it from?", "(❤️)", "A name needs a word for the presenter to read."),
      ("Whose birthday is it?", "(❤️)", "A name needs a word for the presenter to read."),
    )

    tab.type(field, typed)
    tab.click("Order this greeting")
    expect tab.is_visible(refusal) and ada.send(Server.greetings.mine()).is_empty()
  })
}

test "the server refuses a message with no word in it, even if the form is skipped" {
  play(() => {
    (ada, segment) = (joined("ada"), list_segment(signed_in("admin"), slot_on(speed: 60)))
    request = `{"introduction":{"celebrant":"Obi"},"line":{"names":"Ada","message":"🎂🎉"},"phone":"0803 555 0142"}`
    reply = ada.with_header("idempotency-key", "by-hand").post(
      "/_calls/orders/place",
      "\{\"segment_id\":\"{segment}\",\"request\":{request},\"words\":9}",
    )
    expect reply.status() == 400 and reply.text_at("field") == "request.line.message"
  })
}

type FewTyped = List<Typed> where 1 <= it.size <= 3

table WordingField | label: Str              | limit: Int {
  celebrant        | "Whose birthday is it?" | 120
  names            | "Who is it from?"       | 120
  message          | "Your message"          | 300
}

test "a name or a message is only refused for what's wrong with it" (
  field: WordingField,
  parts: FewTyped,
  is_long: Bool,
) {
  set_time_limit(5m)
  play(() => {
    tab = order_form(joined("ada"), list_segment(signed_in("admin"), slot_on(speed: 60)))
    (written, count) = typed_out(parts, "")
    text = written.replace("\n", " ")  // Enter would send the form.
    tab.type(field.label, if is_long { "{text}a{".".repeat(field.limit)}" } else { "{text}." })
    tab.click("Order this greeting")
    refusal = tab.texts(css(".field-error")).join(" ")
    expect refusal.contains("needs a word") == (count == 0 and not is_long)
    expect refusal.contains("{field.limit} characters") == is_long
  })
}

test "tone marks and apostrophes don't part words, and a number is one" {
  play(() => {
    (producer, ada) = (signed_in("admin"), joined("ada"))
    request = for_obi("Ẹ kú ọjọ́ ìbí, God’s grace, mother-in-law, 70th")
    id = send_order(ada, list_segment(producer, slot_on(speed: 60)), request)
    approve_waiting(producer, id)
    expect ada.send(Server.greetings.one(id)).celebration.reading?.words == 16
  })
}

test "the previews, as a host and a relative type, agree with the approved script" {
  play(() => {
    (producer, ada) = (signed_in("admin"), joined("ada"))
    segment = list_segment(producer, slot_on(speed: 150))
    tab = order_form(ada, segment, celebrant: "Obi", names: "Tunde+Bisi", message: `say"well"done`)
    expect tab.texts(css(".timing")) == ["11 words · 5 seconds"]
    tab.click("Order this greeting")
    id = newest_of(ada)
    approve_waiting(producer, id)
    tab.reload()
    expect tab.texts(css("#script .timing")) == ["11 words · 5 seconds"]

    relative = joined("bola").open_tab("/join/{code_of(ada, id)}")
    relative.type("Who is it from?", "Mum&Dad")
    relative.type("Your message", "Long❤️life🙏🏾amen 🎂")
    expect relative.texts(css("form .timing")) == ["7 words · adds 3 seconds"]
  })
}
