// Moving a greeting, canceling it and changing its booked words. Its host or a producer may do
// each.
import calls { Edit, Seen }
import server/backend { Tx, User }
import ../share/airtime { BookedWords, seconds_for }
import ./access { Listing }
import ./placement { Placement }
import ./orders
import ./roles { Role }
import ./room { Need, check_room }
import ./state { State, edits_segment }

// `from` is the id of the segment that the person saw it in. The booking goes with it, and the
// wording waits for approval again.
export mutation move(
  user: User,
  edit db: State,
  edit tx: Tx,
  id: Text,
  from: Seen<Text>,
  to: Text,
) {
  claim if succeeds { moves_placement(old db, db, id, to) }
  claim if fails { identical(db, old db) }

  // The harm: that a family gives up its seconds for a segment that has no room for it.
  claim if succeeds { has_room(old db, id, to, user.role >= Role.producer.rank()) }

  segment_id = seen_segment(db, user, id, from)
  if to == segment_id { fail calls.invalid("It's already in that segment.") }
  listing = access.open_listing(db, to, tx.now)
  placement = access.placement(db, user, id, :rebook)
  if access.is_producer(user) {
    check_room(listing, Need.of_producers_move(placement))
  } else {
    check_hosts_move(db, user, placement, listing, tx.now)
  }

  rebook(edit db, id, segment_id, to)
  if placement.booked_words is some(words) {
    _ = db.segments.update(to, segment => { segment = segment.with_hold(id, words) })
  }
}

// The rows stay, so that the family can see what happened and the station what was paid.
export mutation cancel(user: User, edit db: State, id: Text, from: Seen<Text>) {
  claim if succeeds {
    edits_segment(old db, db, id, it => it.without_placement(id))
  }

  rebook(edit db, id, seen_segment(db, user, id, from), none)
}

export mutation change_words(
  user: User,
  edit db: State,
  edit tx: Tx,
  id: Text,
  words: Edit<BookedWords>,
) -> BookedWords {
  claim if succeeds {
    edits_segment(old db, db, id, it => it.with_hold(id, result))
      and db.greetings.row(id)?.booked_words == result
  }

  placement = access.placement(db, user, id, :rebook)
  segment_id = placement.unfinished_in()
  booked = placement.booked_words
    else fail calls.invalid("This greeting was ordered before bookings, so it has none to change.")
  if placement.has_started(tx.now) and not access.is_producer(user) {
    fail calls.invalid("Its segment has started, so ask the station to change the booking.")
  }

  wanted = words.over(booked)
  is_free_raise = wanted > booked
    and placement.listing is some(listing)
    and is_free_in(db, user, placement, listing)
  if is_free_raise and not access.is_producer(user) {
    fail calls.invalid(
      "This was booked at ₦0, and its segment has a price, so ask the station to book more words."
    )
  }

  access.check_may_book(user, wanted, already_booked: booked)
  check_new_words(placement, booked, wanted)
  _ = db.segments.update(segment_id, segment => { segment = segment.with_hold(id, wanted) })
  _ = db.greetings.update(id, greeting => { greeting.booked_words = wanted })
  wanted
}

fn check_new_words(placement: Placement, booked: Int, wanted: Int) {
  approved = placement.approved_words()
  if wanted < approved {
    fail calls.invalid("It has {approved} words approved, so the booking can't go below that.")
  }

  Listing { slot, seconds_free, .. } = placement.listing else panic("it isn't canceled")
  over = seconds_for(wanted, slot.speed) - seconds_for(booked, slot.speed) - seconds_free
  if over > 0 {
    fail calls.invalid(
      "That needs {over.with_noun("second", "seconds")} more than the segment has free."
    )
  }
}

fn seen_segment(db: State, user: User, id: Str, from: Seen<Text>) -> Text {
  segment_id = access.placement(db, user, id, :rebook).unfinished_in()
  from.check_unchanged(segment_id)
  segment_id
}

fn check_hosts_move(db: State, host: User, placement: Placement, to: Listing, now: Moment) {
  // It may have been read and not yet marked, and would then be read twice for one payment.
  if placement.stage(now) is :approved and placement.has_started(now) {
    fail calls.invalid("Its segment has started, so ask the station to move it.")
  }

  if is_free_in(db, host, placement, to) {
    fail calls.invalid(
      "This was booked at ₦0, and that segment has a price, so ask the station to move it."
    )
  }

  need = Need.of_hosts_move(placement, access.own_line(db, host, placement.id).line)
  orders.check_suits(db, host, to, placement.introduction, need)
}

// A greeting keeps its price, so it would get for nothing the seconds that others pay for.
fn is_free_in(db: State, user: User, placement: Placement, listing: Listing) -> Bool {
  placement.booked_words is not none
    and access.order(db, user, placement.id).price == 0
    and listing.slot.price > 0
}

fn rebook(edit db: State, id: Str, from: Str, to: Text?) {
  _ = db.segments.update(from, segment => { segment = segment.without_placement(id) })
  _ = db.greetings.update(id, greeting => { greeting.segment_id = to })
}

// Its segment has lost the greeting, the other has gained just its hold, and the rest are the same.
spec fn moves_placement(before: State, after: State, id: Str, to: Str) -> Bool {
  greeting = before.greetings.row(id) else return false
  every key: Text {
    after.segments.row(key) == before.segments.row(key).map(was => {
      if key == greeting.segment_id { return was.without_placement(id) }
      if key == to and greeting.booked_words is some(words) {
        was.with_hold(id, words)
      } else {
        was
      }
    })
  }
}

// The presenter could read any booked words in the seconds that are free. That goes for its
// introduction and its host's line too, unless a producer is moving it.
spec fn has_room(db: State, id: Str, segment_id: Str, is_producer: Bool) -> Bool {
  greeting = db.greetings.row(id) else return false
  segment = db.segments.row(segment_id) else return false
  room = segment.seconds_free() * segment.slot.speed
  if greeting.booked_words is some(words) and words * 60 > room { return false }
  is_producer
    or (db.written_line(id, greeting.host_id) is some(line)
      and (greeting.introduction.typed_words() + line.typed_words()) * 60 <= room)
}
