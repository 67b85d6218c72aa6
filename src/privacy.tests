// The proofs would all pass if `with_secret` never made another world. These tests set it beside
// the table in NOTES.md. Ada hosts Mama's greeting and Dayo the couple's. Bola has a line in both.
import ../share/wording { for_mama, for_the_couple, line_of }
import ./helpers { slot_on }
import ./script { Script }
import ./state { adas_greeting, adas_order, couples_script, sample_state }

fn kept_from(secret: Secret, given: Str = "") -> List<Text> {
  listeners: List<Text> = ["ada", "bola", "dayo", "stranger"]
  listeners.filter(user_id => with_secret(sample_state(), user_id, given, secret) is not none)
}

test "an order is kept from all but its host, even if they give its code" {
  changed = Order { ..adas_order(), phone: "0701 555 0100", is_paid: true, note: "Which town?" }
  given = each("", "mama", adas_order().code)
  expect kept_from(:order("mama", changed), given) == ["bola", "dayo", "stranger"]
}

test "a code is kept from all but its host, and whoever gives it" {
  renewed: Secret = :order("mama", Order { ..adas_order(), code: "AAAAA-AAAAA" })
  expect kept_from(renewed, each("mama", "BBBBB-BBBBB")) == ["bola", "dayo", "stranger"]
  expect kept_from(renewed, adas_order().code).is_empty()
}

test "a line that isn't approved is kept from all but its author" {
  edited = WrittenLine { line: line_of("Bola", 9), added_at: Moment.epoch(), note: "Shorter." }
  given = each("mama", adas_order().code)
  expect kept_from(:line(("mama", "bola"), edited), given) == ["ada", "dayo", "stranger"]
}

test "a greeting is kept from all but its family, and whoever gives its code" {
  reworded = Greeting { ..adas_greeting(), introduction: for_the_couple() }
  expect kept_from(:greeting("mama", reworded), "mama") == ["dayo", "stranger"]
  expect kept_from(:greeting("mama", reworded), adas_order().code).is_empty()
  expect kept_from(:greeting("new", reworded), "new") == ["bola", "dayo", "stranger"]
}

test "a script is kept from all but its family, but the seconds that it takes aren't" {
  script = couples_script()
  swapped = Segment {
    slot: slot_on(),
    scripts: [Script { ..script, lines: script.lines.reversed() }],
  }

  shorter = Segment { slot: slot_on(), scripts: [Script { ..script, introduction: for_mama() }] }
  expect kept_from(:scripts("early", swapped), "couple") == ["ada", "stranger"]
  expect kept_from(:scripts("early", shorter)).is_empty()
}

test "what another family has booked is kept from them, but the seconds that it holds aren't" {
  saved = sample_state().segments.get("booked") else panic("it's in the sample")
  expect kept_from(:scripts("booked", saved.with_hold("long", 156))).has("stranger")
  expect kept_from(:scripts("booked", saved.with_hold("long", 155))).is_empty()
}

test "a sponsor's message is kept from every listener, but the seconds that it takes aren't" {
  var db = sample_state()
  sponsored =
    (db.segments.get("early") else panic("it's in the sample")).with_sponsor_message("Zobo")
  db.segments.put("early", sponsored)
  (same_time, longer) =
    (sponsored.with_sponsor_message("Unity"), sponsored.with_sponsor_message("Bank with Unity"))
  listener = each("ada", "dayo", "stranger")
  expect with_secret(db, listener, "couple", :scripts("early", same_time)) is not none
  expect with_secret(db, listener, "couple", :scripts("early", longer)) is none
}
