// Moving a greeting to another segment, and canceling it. Its host or a producer may do either.
import calls { Seen }
import server/backend { Tx, User }
import ./access { Listing }
import ./orders
import ./roles { Role }
import ./state { State, edits_segment }

// `from` is the id of the segment that the person saw it in. The wording waits for approval again,
// since that's what takes airtime in the new segment.
export mutation move(
  user: User,
  edit db: State,
  edit tx: Tx,
  id: Text,
  from: Seen<Text>,
  to: Text,
) {
  claim if succeeds { edits_segment(old db, db, id, it => it.without_greeting(id)) }
  claim if fails { identical(db, old db) }

  // The harm: that a host gives up their seconds for a segment that can't take their own words.
  claim if succeeds and user.role < Role.producer.rank() { fits_alone(old db, id, to) }

  segment_id = seen_segment(db, user, id, from)
  if to == segment_id { fail calls.invalid("It's already in that segment.") }
  listing = access.open_listing(db, to, tx.now)
  if not access.is_producer(user) { check_hosts_move(db, user, id, listing, tx.now) }
  rebook(edit db, id, segment_id, listing.id)
}

// The rows stay, so that the family can see what happened and the station what was paid.
export mutation cancel(user: User, edit db: State, id: Text, from: Seen<Text>) {
  claim if succeeds { edits_segment(old db, db, id, it => it.without_greeting(id)) }

  rebook(edit db, id, seen_segment(db, user, id, from), none)
}

fn seen_segment(db: State, user: User, id: Str, from: Seen<Text>) -> Text {
  segment_id = access.booking(db, user, id, :rebook).unfinished_in()
  from.check_unchanged(segment_id)
  segment_id
}

// A producer's move gets none of these checks, since they may mean to join it to another script.
fn check_hosts_move(db: State, host: User, id: Str, to: Listing, now: Moment) {
  booking = access.booking(db, host, id, :rebook)

  // It may have been read and not yet marked, and would then be read twice for one payment.
  if booking.stage(now) is :approved and booking.has_started(now) {
    fail calls.invalid("Its segment has started, so ask the station to move it.")
  }

  orders.check_suits(db, host, to, booking.introduction, access.own_line(db, host, id).line)
}

fn rebook(edit db: State, id: Str, from: Str, to: Text?) {
  _ = db.segments.update(from, segment => { segment = segment.without_greeting(id) })
  _ = db.greetings.update(id, greeting => { greeting.segment_id = to })
}

// The presenter could read its introduction and its host's line in the seconds that are free.
spec fn fits_alone(db: State, id: Str, segment_id: Str) -> Bool {
  greeting = db.greetings.row(id) else return false
  line = db.written_line(id, greeting.host_id) else return false
  segment = db.segments.row(segment_id) else return false
  (greeting.introduction.typed_words() + line.typed_words()) * 60
    <= segment.seconds_free() * segment.slot.speed
}
