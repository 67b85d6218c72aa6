// These tests break each rule in `State.rules` on purpose. The mutations never do, so nothing else
// would notice if a rule were weakened or removed.
import ../share/sponsor { SponsorMessage }
import ../share/wording { for_mama, for_the_couple }
import ./helpers { slot_on }
import ./segment { approved_line }

// Returns which of Ada, Bola, Dayo and the producer may make this edit.
fn who_may(make_edit: fn(edit State), at: Moment = Moment.epoch()) -> List<Text> {
  everyone: List<Text> = ["ada", "bola", "dayo", "producer"]
  everyone.filter(user_id => is_allowed(user_id, make_edit, at))
}

// Returns whether the rules let this user make this edit. The user "producer" has that role.
fn is_allowed(user_id: Str, make_edit: fn(edit State), at: Moment = Moment.epoch()) -> Bool {
  before = sample_state()
  var after = copy before
  make_edit(edit after)
  keeps_rules(user_id, before, after, at)
}

fn keeps_rules(user_id: Str, before: State, after: State, at: Moment = Moment.epoch()) -> Bool {
  role: Role = if user_id == "producer" { :producer } else { :listener }
  var tx = saved_state.fake_tx(user_id, at, role.rank())
  saved_state.run_rules(before, after, edit tx)
  tx.broken_rule is none
}

test "only a producer sets someone else's name" {
  expect is_allowed(each("ada", "producer"), db => db.names.put("ada", "Ada"))
  expect not is_allowed("bola", db => db.names.put("ada", "Ada"))
}

// ## Segments

test "only a producer lists, changes or deletes a segment" {
  (id, longer) = (each("spare", "new"), Segment { slot: slot_on(3, length: 90) })
  expect who_may(db => db.segments.put(id, longer)) == ["producer"]
  expect who_may(db => db.segments.remove("spare")) == ["producer"]
}

// The sample's segments are all at the same time, as an earlier release allowed.
test "no change makes two segments overlap" {
  expect who_may(db => db.segments.put("new", Segment { slot: slot_on(at: "06:45:59") })).is_empty()
  expect who_may(db => db.segments.put("new", Segment { slot: slot_on(at: "06:46") }))
    == ["producer"]
  expect who_may(db => db.segments.put("spare", Segment { slot: slot_on(length: 30) }))
    == ["producer"]
  expect who_may(db => {
    for id in ["spare", "new"] { db.segments.put(id, Segment { slot: slot_on(3) }) }
  }).is_empty()
}

test "a greeting's segment exists" {
  expect who_may(db => db.segments.remove("early")).is_empty()
  expect who_may(db => db.greetings.put("mama", Greeting { ..adas_greeting(), segment_id: "gone" }))
    .is_empty()
}

// ## Greetings

test "only its host writes a greeting's introduction" {
  reworded = Greeting { ..adas_greeting(), introduction: for_the_couple() }
  moved = Greeting { ..adas_greeting(), segment_id: "spare" }
  expect who_may(db => db.greetings.put("mama", reworded)) == ["ada"]
  expect who_may(db => put_booked(edit db, "new", 9)) == ["ada"]
  expect who_may(db => db.greetings.put("mama", moved)) == ["ada", "producer"]
  expect who_may(db => db.greetings.put("mama", Greeting { ..moved, host_id: "bola" })).is_empty()
  expect who_may(db => db.greetings.remove("mama")).is_empty()
}

test "only its author changes or removes a line" {
  expect who_may(db => write_line(edit db, "bola", 9)) == ["bola"]
  expect who_may(db => db.lines.remove(("mama", "bola"))) == ["bola"]
  expect who_may(db => write_line(edit db, "chidi", 4)).is_empty()
  expect who_may(db => write_line(edit db, "bola", 6, "Shorter, please.")) == ["bola", "producer"]
}

fn rebook_couple(edit db: State, to: Text?) {
  set_scripts(edit db, [])
  _ = db.greetings.update("couple", greeting => { greeting.segment_id = to })
}

test "only a producer moves a greeting that's on air" {
  (start, midnight) = (slot_on().start(), slot_on(3, "00:00").start())
  for at in [start, midnight - 1ms] {
    expect who_may(db => rebook_couple(edit db, "spare"), at) == ["producer"]
    expect who_may(db => rebook_couple(edit db, none), at) == ["dayo", "producer"]
  }

  for at in [start - 1ms, midnight] {
    expect who_may(db => rebook_couple(edit db, "spare"), at) == ["dayo", "producer"]
  }
}

// ## Orders

test "only its host edits an order, and only a producer ticks it" {
  changed =
    each(Order { ..adas_order(), phone: "0701 555 0100" }, Order { ..adas_order(), code: "X" })
  paid = Order { ..adas_order(), is_paid: true }
  expect who_may(db => db.orders.put("mama", Private("ada", changed))) == ["ada"]
  expect who_may(db => db.orders.put("mama", Private("ada", paid))) == ["producer"]
  expect who_may(db => db.orders.put("new", Private("ada", Order { ..paid, code: "Y" }))).is_empty()
  expect who_may(db => db.orders.put("mama", Private("bola", adas_order()))).is_empty()
}

test "an order keeps its price, and only a producer records what was paid" {
  expect who_may(db => db.put_order("mama", Order { ..adas_order(), price: 1 })).is_empty()
  expect who_may(db => db.put_order("mama", Order { ..adas_order(), amount_paid: 900 }))
    == ["producer"]
  prepaid = Order { ..adas_order(), code: "Y", amount_paid: 900 }
  expect who_may(db => db.orders.put("new", Private("ada", prepaid))).is_empty()
}

test "only a producer says how to pay" {
  expect who_may(db => { db.how_to_pay = "Pay me." }) == ["producer"]
}

test "nobody places more than a day's orders" {
  count = each(100, 101)
  is_saved = is_allowed("efe", db => {
    for number in 0..count {
      db.orders.insert("new{number}", Private("efe", Order { ..adas_order(), code: "{number}" }))
      write_line(edit db, "efe", 4, greeting_id: "new{number}")
    }
  })

  expect is_saved == (count == 100)
}

// ## Scripts

test "only a producer adds to a script or marks it read" {
  mamas = Script { greeting_ids: ["mama"], introduction: for_mama() }
  scripts: List<Script> = each(
    [couples_script(), mamas],
    [Script { ..couples_script(), greeting_ids: ["couple", "cousins"] }],
    [Script { ..couples_script(), read_at: Moment.epoch() }],
  )
  expect who_may(db => set_scripts(edit db, scripts)) == ["producer"]
}

test "an author can't approve their own edit" {
  edited = couples_script().with_line(approved_line("couple", "bola", 9))
  approvers = who_may(db => {
    write_line(edit db, "bola", 9, greeting_id: "couple")
    set_scripts(edit db, [edited])
  })

  expect approvers.is_empty()
}

test "a listener takes only their own wording out of a script" {
  without_bola = couples_script().without_line("couple", "bola")
  expect who_may(db => set_scripts(edit db, [without_bola])) == ["bola", "producer"]
  expect who_may(db => set_scripts(edit db, [])) == ["dayo", "producer"]
}

test "a script gains only the words that their author wrote" {
  forged = each(couples_script().with_line(approved_line("couple", "bola", 9)), Script {
    ..couples_script(),
    introduction: for_mama(),
  })

  expect who_may(db => set_scripts(edit db, [forged])).is_empty()
}

test "a greeting is only put under an introduction for its occasion" {
  with_birthday = Script { ..couples_script(), greeting_ids: ["couple", "mama"] }
  expect who_may(db => set_scripts(edit db, [with_birthday])).is_empty()
}

test "a script that has been read doesn't change" {
  unmarked = Script { ..aired_script(), read_at: none }
  expect who_may(db => set_scripts(edit db, [], "late")).is_empty()
  expect who_may(db => set_scripts(edit db, [unmarked], "late")) == ["producer"]
}

test "a joined greeting is only read with a line of its own" {
  marked = Script { ..couples_script(), read_at: Moment.epoch() }
  unheard = each(
    Script { ..marked, greeting_ids: ["couple", "cousins"] },
    Script { ..marked, lines: [], is_inherited: true },
  )

  expect who_may(db => set_scripts(edit db, [unheard])).is_empty()
}

test "a script that was marked before that rule stays as it is" {
  was = Script { ..aired_script(), greeting_ids: ["aired", "mama"] }
  expect reads_each_follower([was], [was, couples_script()])
}

test "a script has only the greetings and lines that are booked in its segment" {
  expect who_may(db => set_scripts(edit db, [couples_script(), couples_script()])).is_empty()
  expect who_may(db => set_scripts(edit db, [couples_script()], "spare")).is_empty()
  expect who_may(db => db.lines.remove(("couple", "bola"))).is_empty()
  expect who_may(db => {
    _ = db.greetings.update("couple", greeting => { greeting.segment_id = none })
  }).is_empty()
}

// Each of these has only wording that was approved before, so no other rule would refuse it.
fn misshapen_scripts() -> List<List<Script>> {
  script = couples_script()
  [
    [Script { ..script, greeting_ids: ["couple", "couple"] }],
    [Script { ..script, lines: script.lines + [script.lines[1]] }],
    [script, Script { ..script, lines: [] }],
  ]
}

test "nobody can have a greeting or a line read twice" {
  for scripts in misshapen_scripts() {
    expect who_may(db => set_scripts(edit db, scripts)).is_empty()
  }
}

test "a server doesn't start on scripts that are out of place" {
  expect are_scripts_in_place(State {}, sample_state())

  no_greeting = Script { greeting_ids: [], introduction: for_mama() }
  stray_line = Script { ..couples_script(), lines: [approved_line("mama", "ada", 4)] }
  unwritten = Script { ..couples_script(), lines: [approved_line("couple", "chidi", 4)] }
  for scripts in misshapen_scripts()
      + [[no_greeting], [stray_line], [unwritten], [aired_script()]] {
    var stored = sample_state()
    set_scripts(edit stored, scripts)
    expect not are_scripts_in_place(State {}, stored)
  }
}

// ## Bookings

test "only its host or a producer changes a booking, and a listener raises none beyond 150" {
  expect who_may(db => put_booked(edit db, "long", 159)) == ["ada", "producer"]
  expect who_may(db => put_booked(edit db, "long", 161)) == ["producer"]
  expect who_may(db => put_booked(edit db, "long", 159), slot_on().start()) == ["producer"]
  for words in [150, 151] {
    expect is_allowed("ada", db => {
      take_hold(edit db, none)
      put_booked(edit db, "new", words)
    }) == (words == 150)
  }
}

// Moves or cancels the booked greeting, and holds nothing for it.
fn take_hold(edit db: State, to: Text?) {
  _ = db.segments.update("booked", segment => { segment = segment.without_placement("long") })
  _ = db.greetings.update("long", greeting => { greeting.segment_id = to })
}

test "a move or a cancellation changes no booking" {
  expect who_may(db => take_hold(edit db, none)) == ["ada", "producer"]
  is_moved = each(true, false)
  expect who_may(db => {
    take_hold(edit db, none)
    if is_moved { put_booked(edit db, "long", 9, "spare") }
    _ = db.greetings.update("long", greeting => { greeting.booked_words = 9 })
  }).is_empty()
}

test "a new greeting has a booking, and an earlier one never gets any" {
  expect who_may(db => db.greetings.put("new", adas_greeting())).is_empty()
  expect who_may(db => put_booked(edit db, "mama", 9, "early")).is_empty()
}

test "a booking that has been read doesn't change" {
  var db = sample_state()
  put_booked(edit db, "aired", 9, "late")
  lowered = Greeting { ..adas_greeting(), segment_id: "late", booked_words: 8 }
  expect not Actor { id: "producer", is_producer: true }.may_book(
    db,
    "aired",
    lowered,
    Moment.epoch(),
  )
}

test "only a producer moves a free booking to a priced segment" {
  (own_price, price_there): (Price, Price) = (each(0, 100), each(0, 1))
  var before = sample_state()
  before.orders.put("long", Private("ada", Order { ..adas_order(), code: "Y", price: own_price }))
  before.segments.put("spare", Segment { slot: slot_on(speed: 300, price: price_there) })

  var moved = copy before, earlier_moved = copy before
  take_hold(edit moved, "spare")
  put_booked(edit moved, "long", 160, "spare")
  earlier_moved.greetings.put("mama", Greeting { ..adas_greeting(), segment_id: "spare" })
  expect keeps_rules("ada", before, moved) == (own_price > 0 or price_there == 0)
  expect keeps_rules("producer", before, moved) and keeps_rules("ada", before, earlier_moved)
}

test "only a producer raises a free booking in a priced segment" {
  (own_price, price_there): (Price, Price) = (each(0, 100), each(0, 1))
  var before = sample_state()
  before.orders.put("long", Private("ada", Order { ..adas_order(), code: "Y", price: own_price }))
  before.segments.put("booked", Segment { slot: slot_on(price: price_there) })
  put_booked(edit before, "long", 20)

  var raised = copy before, lowered = copy before
  put_booked(edit raised, "long", 21)
  put_booked(edit lowered, "long", 19)
  expect keeps_rules("ada", before, raised) == (own_price > 0 or price_there == 0)
  expect keeps_rules("producer", before, raised) and keeps_rules("ada", before, lowered)
}

test "a segment holds just its greetings' bookings" {
  expect who_may(db => take_hold(edit db, "spare")).is_empty()
  expect who_may(db => {
    _ = db.greetings.update("long", it => { it.booked_words = 9 })
  }).is_empty()

  expect who_may(db => {
    _ = db.greetings.update("long", it => { it.segment_id = none })
  }).is_empty()

  wrong_holds: List<List<(Text, BookedWords)>> = [[], [("long", 9)], [("long", 160), ("mama", 9)]]
  for pairs in wrong_holds {
    segment = Segment { slot: slot_on(speed: 300), holds: Map.of_pairs(pairs) }
    var stored = sample_state()
    stored.segments.put("booked", segment)
    expect who_may(db => db.segments.put("booked", segment)).is_empty()
    expect not are_holds_in_place(State {}, stored)
  }

  expect are_holds_in_place(State {}, sample_state())
}

// ## Sponsors' messages

fn set_message(edit db: State, message: SponsorMessage) {
  _ = db.segments.update("early", segment => {
    segment = Segment { ..segment, sponsor_message: message }
  })
}

test "only a producer sets, changes or removes a sponsor's message" {
  (was, now): (SponsorMessage, SponsorMessage) = each(("", "Zobo"), ("Zobo", "Unity"), ("Zobo", ""))
  var before = sample_state(), after = sample_state()
  set_message(edit before, was)
  set_message(edit after, now)
  expect keeps_rules("producer", before, after) and not keeps_rules("dayo", before, after)
}

type Beside = wording | timing | booking | payment | note

fn make_change(edit db: State, beside: Beside) {
  match beside {
    :wording => set_scripts(edit db, [])
    :timing => db.segments.put("spare", Segment { slot: slot_on(length: 30) })
    :booking => put_booked(edit db, "long", 159)
    :payment => db.put_order("mama", Order { ..adas_order(), is_paid: true })
    :note => write_line(edit db, "bola", 6, "Shorter, please.")
  }
}

test "nothing else changes with a sponsor's message" (beside: Beside) {
  expect is_allowed("producer", db => make_change(edit db, beside))
  expect not is_allowed("producer", db => {
    make_change(edit db, beside)
    set_message(edit db, "Zobo")
  })
}
