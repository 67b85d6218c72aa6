// What a family sees of its greetings.
import server/backend { Now, User }
import ../share/airtime { Speed }
import ../share/money { Bill }
import ../share/slot { Slot }
import ../share/wording { Introduction, Line }
import ./access { Listing, OrderFacts }
import ./account
import ./placement { Allowance, Placement, Review, Stage }
import ./orders { Phone }
import ./script { Script }
import ./state { State }

pub data Summary {
  key id: Text,
  introduction: Introduction,
  slot: Slot?,
  stage: Stage,
  is_host: Bool,
  is_sent_back: Bool,
}

// The greetings that the user has ordered or added a line to, newest first.
export query mine(user: User, db: State, now: Now) -> List<Summary> {
  access.own_placements(db, user).map(placement => Summary {
    id: placement.id,
    introduction: placement.introduction,
    slot: placement.listing?.slot,
    stage: placement.stage(now),
    is_host: placement.host_id == user.id,
    is_sent_back: own_line(db, user, placement)?.review is some(:sent_back(_))
      or own_order(db, user, placement)?.review is some(:sent_back(_)),
  })
}

// A script as it will be read, without anybody's id.
pub data Reading { introduction: Introduction, lines: List<Line>, words: Int, seconds: Int }

pub fn Reading.new(script: Script, speed: Speed) -> Reading {
  Reading {
    introduction: script.introduction,
    lines: script.lines.map(it => it.line),
    words: script.words(),
    seconds: script.seconds(speed),
  }
}

fn reading_of(placement: Placement) -> Reading? {
  Reading(try placement.script, try placement.listing?.slot.speed)
}

// What anyone in the family may see.
pub data Celebration {
  id: Text,
  host: Text,
  introduction: Introduction,
  listing: Listing?,
  reading: Reading?,
  allowance: Allowance?,
  stage: Stage,
  why_closed: Text?,
}

pub fn Celebration.of(db: State, placement: Placement, now: Moment) -> Celebration {
  Celebration {
    id: placement.id,
    host: account.name_of(db, placement.host_id),
    introduction: placement.introduction,
    listing: placement.listing,
    reading: reading_of(placement),
    allowance: placement.allowance(),
    stage: placement.stage(now),
    why_closed: placement.why_closed(now),
  }
}

// `approved` is their wording in the script, which an edit that's waiting differs from.
pub data OwnLine { line: Line, approved: Line?, review: Review }

// The family sees who has a line, but not its words until they're approved.
pub data Relative { name: Text, is_in_script: Bool }

// `approved` and `review` are of the introduction.
pub data OwnOrder { code: Text, phone: Phone, bill: Bill, approved: Introduction?, review: Review }

pub data Details {
  celebration: Celebration,
  line: OwnLine?,
  order: OwnOrder?,
  family: List<Relative>,
  is_finished: Bool,
}

export query one(user: User, db: State, now: Now, id: Text) -> Details {
  placement = access.placement(db, user, id, :see)
  Details {
    celebration: Celebration.of(db, placement, now),
    line: own_line(db, user, placement),
    order: own_order(db, user, placement),
    family: access.authors(db, placement).map(author_id => Relative {
      name: account.name_of(db, author_id),
      is_in_script: placement.approved_line(author_id) is not none,
    }),
    is_finished: placement.why_finished() is not none,
  }
}

fn own_line(db: State, user: User, placement: Placement) -> OwnLine? {
  written = try access.line(db, user, placement.id, user.id)
  OwnLine {
    line: written.line,
    approved: placement.approved_line(user.id),
    review: placement.line_review(user.id, written),
  }
}

fn own_order(db: State, user: User, placement: Placement) -> OwnOrder? {
  if placement.host_id != user.id { return none }
  order = access.own_order(db, user, placement.id)
  review = placement.introduction_review(order.note)
  bill = OrderFacts.of(order).bill(placement.booked_words)
  OwnOrder {
    code: order.code,
    phone: order.phone,
    bill,
    approved: placement.approved_introduction(),
    review,
  }
}
