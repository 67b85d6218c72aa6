// The rules about the words that greetings book.
part of state

inline fn check_booking_rules(before: State, after: State, user: Actor, edit tx: saved_state.Tx) {
  // `State.invariants` checks this one, with `are_holds_in_place`.
  if not tx.skips_proof {
    proved require if before.holds_each_booking() { after.holds_each_booking() }
  }

  State { greetings, .. } = after

  open_bookings =
    greetings.all_changes(before.greetings, (id, _, now) => user.may_book(before, id, now, tx.now))
  kept_open_bookings =
    tx.keeps_rule("a booking only changes while it's open, within its limit", open_bookings)
  proved require kept_open_bookings

  no_free_move = user.is_producer or greetings.all_changes(before.greetings, (id, was, now) => {
    now?.segment_id == was?.segment_id or not rides_free(before, id, now?.segment_id)
  })

  kept_no_free_move =
    tx.keeps_rule("only a producer moves a free booking to a priced segment", no_free_move)
  proved require kept_no_free_move

  no_free_raise = user.is_producer or greetings.all_changes(before.greetings, (id, was, now) => {
    (now?.booked_words else 0) <= (was?.booked_words else 0)
      or not rides_free(before, id, now?.segment_id)
  })

  kept_no_free_raise =
    tx.keeps_rule("only a producer raises a free booking in a priced segment", no_free_raise)
  proved require kept_no_free_raise
}

// Every new greeting has a booking, and an earlier one never gets any. A move or a cancellation
// leaves the words alone, so with the order's price fixed, nothing else can change a cost.
fn Actor.may_book(self, db: State, id: Str, greeting: Greeting?, at: Moment) -> Bool {
  saved = greeting else return true
  previous = db.greetings.get(id)
    else return saved.booked_words is some(words) and (@is_producer or words <= max_listener_words)
  if saved.booked_words == previous.booked_words { return true }

  (some(booked), some(wanted)) = (previous.booked_words, saved.booked_words) else return false
  segment_id = previous.segment_id else return false
  segment = db.segments.get(segment_id) else return false
  saved.segment_id == segment_id
    and segment.script_for(id)?.read_at is none
    and (@is_producer or (at < segment.slot.start() and wanted <= max(booked, max_listener_words)))
}

// Whether the greeting has a booking that's priced at ₦0, and this segment has a price.
fn rides_free(db: State, id: Str, segment_id: Str?) -> Bool {
  to = segment_id else return false
  db.greetings.get(id)?.booked_words is not none
    and db.orders.get(id) is some(row)
    and inside(row).price == 0
    and db.segments.get(to) is some(segment)
    and segment.slot.price > 0
}

// A hold can be put out of step by changing its segment, or by changing its greeting.
fn are_holds_in_place(before: State, after: State) -> Bool {
  claim if after.holds_each_booking() { result }

  after.segments.all_changes(before.segments, (segment_id, was, now) => {
    ids = (was?.holds.keys() else []) + (now?.holds.keys() else [])
    ids.all(id => now?.holds.get(id) == words_booked(after, id, segment_id))
  })
    and after.greetings.all_changes(before.greetings, (id, was, now) => {
      is_held(after, id, was?.segment_id) and is_held(after, id, now?.segment_id)
    })
}

fn is_held(db: State, id: Str, placed_in: Str?) -> Bool {
  segment_id = placed_in else return true
  db.segments.get(segment_id)?.holds.get(id) == words_booked(db, id, segment_id)
}

fn words_booked(db: State, id: Str, segment_id: Str) -> BookedWords? {
  greeting = try db.greetings.get(id)
  if greeting.segment_id == segment_id { greeting.booked_words } else { none }
}
