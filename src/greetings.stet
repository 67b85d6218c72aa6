// What a family sees of its greetings.
import server/backend { Now, User }
import ../share/airtime { Speed }
import ../share/money { Bill }
import ../share/slot { Slot }
import ../share/wording { Introduction, Line }
import ./access { Listing, OrderFacts }
import ./account
import ./booking { Allowance, Booking, Review, Stage }
import ./orders { Phone }
import ./script { Script }
import ./state { State }

pub data Summary {
  key id: Text,
  introduction: Introduction,
  slot: Slot?,
  stage: Stage,
  is_host: Bool,
  is_sent_back: Bool,
}

// The greetings that the user has ordered or added a line to, newest first.
export query mine(user: User, db: State, now: Now) -> List<Summary> {
  access.own_bookings(db, user).map(booking => Summary {
    id: booking.id,
    introduction: booking.introduction,
    slot: booking.listing?.slot,
    stage: booking.stage(now),
    is_host: booking.host_id == user.id,
    is_sent_back: own_line(db, user, booking)?.review is some(:sent_back(_))
      or own_order(db, user, booking)?.review is some(:sent_back(_)),
  })
}

// A script as it will be read, without anybody's id.
pub data Reading { introduction: Introduction, lines: List<Line>, words: Int, seconds: Int }

pub fn Reading.new(script: Script, speed: Speed) -> Reading {
  Reading {
    introduction: script.introduction,
    lines: script.lines.map(it => it.line),
    words: script.words(),
    seconds: script.seconds(speed),
  }
}

fn reading_of(booking: Booking) -> Reading? {
  Reading(try booking.script, try booking.listing?.slot.speed)
}

// What anyone in the family may see.
pub data Celebration {
  id: Text,
  host: Text,
  introduction: Introduction,
  listing: Listing?,
  reading: Reading?,
  allowance: Allowance?,
  stage: Stage,
  why_closed: Text?,
}

pub fn Celebration.of(db: State, booking: Booking, now: Moment) -> Celebration {
  Celebration {
    id: booking.id,
    host: account.name_of(db, booking.host_id),
    introduction: booking.introduction,
    listing: booking.listing,
    reading: reading_of(booking),
    allowance: booking.allowance(),
    stage: booking.stage(now),
    why_closed: booking.why_closed(now),
  }
}

// `approved` is their wording in the script, which an edit that's waiting differs from.
pub data OwnLine { line: Line, approved: Line?, review: Review }

// The family sees who has a line, but not its words until they're approved.
pub data Relative { name: Text, is_in_script: Bool }

// `approved` and `review` are of the introduction.
pub data OwnOrder { code: Text, phone: Phone, bill: Bill, approved: Introduction?, review: Review }

pub data Details {
  celebration: Celebration,
  line: OwnLine?,
  order: OwnOrder?,
  family: List<Relative>,
  is_finished: Bool,
}

export query one(user: User, db: State, now: Now, id: Text) -> Details {
  booking = access.booking(db, user, id, :see)
  Details {
    celebration: Celebration.of(db, booking, now),
    line: own_line(db, user, booking),
    order: own_order(db, user, booking),
    family: access.authors(db, booking).map(author_id => Relative {
      name: account.name_of(db, author_id),
      is_in_script: booking.approved_line(author_id) is not none,
    }),
    is_finished: booking.why_finished() is not none,
  }
}

fn own_line(db: State, user: User, booking: Booking) -> OwnLine? {
  written = try access.line(db, user, booking.id, user.id)
  OwnLine {
    line: written.line,
    approved: booking.approved_line(user.id),
    review: booking.line_review(user.id, written),
  }
}

fn own_order(db: State, user: User, booking: Booking) -> OwnOrder? {
  if booking.host_id != user.id { return none }
  order = access.own_order(db, user, booking.id)
  review = booking.introduction_review(order.note)
  bill = OrderFacts.of(order).bill(booking.booked_words)
  OwnOrder {
    code: order.code,
    phone: order.phone,
    bill,
    approved: booking.approved_introduction(),
    review,
  }
}
