// What a host does, which begins with ordering a greeting.
import calls { Edit }
import server/backend { After, Tx, User }
import server/private_rows { Private }
import ../share/airtime { BookedWords }
import ../share/wording { Introduction, Line }
import ./access { Listing }
import ./codes
import ./room { Need, check_room }
import ./state { Greeting, Order, State, WrittenLine, max_daily_orders }

pub type Phone = state.Phone

pub data Request { introduction: Introduction, line: Line, phone: Phone }

// Returns the greeting's id. A transaction can't draw a random code, so that's done first.
export mutation place(
  _: User,
  segment_id: Text,
  request: Request,
  words: BookedWords,
) -> After<NewOrder, Text> {
  After(NewOrder { segment_id, request, words, code: codes.random() })
}

pub data NewOrder { segment_id: Text, request: Request, words: BookedWords, code: Text }

pub NewOrder is backend.Change {
  fn save(self, user: User, edit db: State, edit tx: Tx) -> Text {
    claim if succeeds {
      db.greetings.row(result)?.booked_words == @words
        and @words >= @request.introduction.typed_words() + @request.line.typed_words()
        and (old db).segments.row(@segment_id) is some(was)
        and db.price_of(result) == was.slot.price
        and db.is_unpaid(result)
        and @words * 60 <= was.seconds_free() * was.slot.speed
    }

    Request { introduction, line, phone } = @request
    check_covers(@words, introduction, line)
    access.check_may_book(user, @words)

    // The form shows these refusals at its choice of segment, until another is chosen.
    price = {
      listing = access.open_listing(db, @segment_id, tx.now)
      check_suits(db, user, listing, introduction, Need.of_order(@words, introduction, line))
      listing.slot.price
    } catch refusal {
      fail calls.CallError { ..refusal, field: "segment_id" }
    }

    check_daily_limit(db, user, tx.now)
    if not access.is_producer(user) { check_unpaid_limit(db, user, tx.now) }

    id = tx.new_id()
    db.greetings.insert(id, Greeting {
      host_id: user.id,
      segment_id: @segment_id,
      introduction,
      booked_words: @words,
    })

    _ = db.segments.update(@segment_id, segment => { segment = segment.with_hold(id, @words) })
    db.orders.insert(id, Private(user.id, Order { phone, code: @code, placed_at: tx.now, price }))
    db.lines.insert((id, user.id), Private(user.id, WrittenLine { line, added_at: tx.now }))
    id
  }
}

fn check_covers(words: Int, introduction: Introduction, line: Line) {
  needed = introduction.words() + line.words()
  if words < needed {
    fail calls.invalid("Your introduction and line need {needed} words.", field: "words")
  }
}

// What a host's choice of segment has to pass, whether they're ordering a greeting or moving it.
pub fn check_suits(
  db: State,
  host: User,
  listing: Listing,
  introduction: Introduction,
  need: Need,
) {
  check_room(listing, need)
  check_not_ordered(db, host, listing.id, introduction)
}

// Someone who sends the form again from another tab shouldn't be asked to pay twice.
fn check_not_ordered(db: State, user: User, segment_id: Str, introduction: Introduction) {
  is_repeat = access.own_placements(db, user).any(placement => {
    placement.host_id == user.id
      and placement.listing?.id == segment_id
      and placement.introduction.repeats(introduction)
  })

  if is_repeat {
    fail calls.invalid("You've already ordered that greeting for this segment.")
  }
}

// A canceled order counts, since it's kept.
fn check_daily_limit(db: State, user: User, now: Moment) {
  recent = access.order_times(db, user).count(it => it is some(at) and at > now - 24h)
  if recent >= max_daily_orders {
    fail calls.invalid(
      "You've ordered {max_daily_orders} greetings in the last 24 hours. Try again tomorrow."
    )
  }
}

const max_unpaid = 3

// Holds don't lapse, so without this a listener could hold every morning and never pay.
fn check_unpaid_limit(db: State, user: User, now: Moment) {
  unpaid = access.coming_debts(db, user, now).count(is_debt => is_debt)
  if unpaid >= max_unpaid {
    fail calls.invalid(
      "You have money to pay on {unpaid} greetings in coming segments. Pay the station, or cancel, before you order another."
    )
  }
}

// The parts of an order that its host can edit.
pub data Particulars { introduction: Introduction, phone: Phone }

// Like an edit of a line, this leaves the script alone and clears the producer's note.
export mutation change(
  user: User,
  edit db: State,
  edit tx: Tx,
  id: Text,
  particulars: Edit<Particulars>,
) -> Particulars {
  placement = access.placement(db, user, id, :edit_order)
  placement.check_open(tx.now)
  order = access.own_order(db, user, id)
  edited =
    particulars.over(Particulars { introduction: placement.introduction, phone: order.phone })

  // Nobody would be asked to approve it, and the host would think that it was going to be read.
  if placement.is_joined() and edited.introduction != placement.introduction {
    fail calls.invalid(
      "This greeting shares another order's introduction. To change it, ask the station to separate them."
    )
  }

  _ = db.greetings.update(id, greeting => { greeting.introduction = edited.introduction })
  db.put_order(id, Order { ..order, phone: edited.phone, note: none })
  edited
}

// For a code that has reached the wrong people.
export mutation renew_code(_: User, id: Text) -> After<NewCode, ()> {
  After(NewCode { id, code: codes.random() })
}

pub data NewCode { id: Text, code: Text }

pub NewCode is backend.Change {
  fn save(self, user: User, edit db: State, edit tx: Tx) {
    access.placement(db, user, @id, :edit_order).check_open(tx.now)
    db.put_order(@id, Order { ..access.own_order(db, user, @id), code: @code })
  }
}
