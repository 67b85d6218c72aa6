// These tests break each rule in `State.rules` on purpose. The mutations never do, so nothing else
// would notice if a rule were weakened or removed.
import ./schedule { slot_on }

fn sample_state() -> State {
  var sample = State {}
  sample.segments.insert("early", Segment { slot: slot_on() })
  sample
}

// Returns whether the rules let this user make this edit. The user "producer" has that role.
fn is_allowed(user_id: Str, make_edit: fn(edit State)) -> Bool {
  before = sample_state()
  role: Role = if user_id == "producer" { :producer } else { :listener }
  var after = copy before, tx = saved_state.fake_tx(user_id, Moment.epoch(), role.rank())
  make_edit(edit after)
  saved_state.run_rules(before, after, edit tx)
  tx.broken_rule is none
}

test "only a producer sets someone else's name" {
  expect is_allowed(each("ada", "producer"), db => db.names.put("ada", "Ada"))
  expect not is_allowed("bola", db => db.names.put("ada", "Ada"))
}

test "only a producer lists, changes or deletes a segment" {
  (user_id, id) = (each("ada", "producer"), each("early", "late"))
  longer = Segment { slot: slot_on(length: 90) }
  expect is_allowed(user_id, db => db.segments.put(id, longer)) == (user_id == "producer")
  expect is_allowed(user_id, db => db.segments.remove("early")) == (user_id == "producer")
}
