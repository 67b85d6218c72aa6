// All that a producer works on in one segment.
import server/backend { Staff, User }
import ../share/money { Bill }
import ../share/sponsor { SponsorMessage }
import ../share/wording { Introduction }
import ./access { Listing }
import ./account
import ./approvals { Piece, Submission }
import ./placement { Allowance, Placement }
import ./on_air { ListedScript, listed_scripts }
import ./segment { Segment, total_seconds, unbooked_seconds, words_over }
import ./state { State }

// What approving some pieces would do. `added_seconds` is negative for a shorter edit.
pub data Effect { added_seconds: Int, excess: Excess? }

// A greeting has to fit its booking, or if it has none, the seconds that are free.
pub type Excess = words(Int) | seconds(Int)

pub data Offer { pieces: Int, effect: Effect }

// `in_script` is the text that's approved in this piece's place, if any is.
pub data Item {
  key author_id: Text,
  author: Text,
  piece: Piece,
  text: Text,
  in_script: Text?,
  position: Int,
  effect: Effect,
}

// One greeting. Its `items` are the introduction, whose `author_id` is "", and then the lines.
pub data Entry {
  key id: Text,
  introduction: Introduction,
  host: Text,
  phone: Text,
  allowance: Allowance?,
  bill: Bill,
  has_script: Bool,
  is_joined: Bool,
  is_read: Bool,
  submission: Submission,
  items: List<Item>,
  all_waiting: Offer?,
}

pub data Desk {
  listing: Listing,
  seconds_left: Int,
  scripts: List<ListedScript>,
  sponsor_message: SponsorMessage,
  entries: List<Entry>,
}

// The greetings come in the order that they were placed.
export query open(staff: Staff, db: State, id: Text) -> Desk {
  segment = access.segment(db, staff, id)
  Desk {
    listing: Listing(id, segment),
    seconds_left: segment.seconds_left(),
    scripts: listed_scripts(segment),
    sponsor_message: segment.sponsor_message,
    entries: access.placements_in(db, staff, id)
      .map(placement => entry(db, staff, segment, placement)),
  }
}

fn entry(db: State, staff: Staff, segment: Segment, placement: Placement) -> Entry {
  // Approve sends back the submission and a position, so each item has to show that very piece.
  claim if succeeds {
    result.items.size == result.submission.pieces.size and every at, shown in result.items {
      shown.position == at and shows(shown, result.submission.pieces[at])
    }
  }

  order = access.order(db, User.of_staff(staff), placement.id)
  submission = Submission.of(db, staff, placement)
  waiting = submission.waiting(placement)
  Entry {
    id: placement.id,
    introduction: placement.introduction,
    host: account.name_of(db, placement.host_id),
    phone: order.phone,
    allowance: placement.allowance(),
    bill: order.bill(placement.booked_words),
    has_script: placement.script is not none,
    is_joined: placement.is_joined(),
    is_read: placement.script?.read_at is not none,
    submission,
    items: List.filled_by(
      submission.pieces.size,
      at => item(db, segment, placement, submission.pieces[at], at),
    ),
    all_waiting: if waiting.is_empty() {
      none
    } else {
      Offer { pieces: waiting.size, effect: effect(segment, placement, waiting) }
    },
  }
}

fn item(db: State, segment: Segment, placement: Placement, piece: Piece, position: Int) -> Item {
  claim result.position == position and shows(result, piece)

  (author_id, text, in_script): (Text, Text, Text?) = match piece.wording {
    :introduction(written) => ("", written.text(), placement.script?.introduction.text())
    :line(id, written) => (id, written.text(), placement.approved_line(id)?.text())
  }

  author = account.name_of(db, author_id)
  Item {
    author_id,
    author,
    piece,
    text,
    in_script,
    position,
    effect: effect(segment, placement, [piece]),
  }
}

spec fn shows(shown: Item, piece: Piece) -> Bool {
  shown.piece == piece and match piece.wording {
    :introduction(written) => shown.text == written.text()
    :line(_, written) => shown.text == written.text()
  }
}

// Only the greeting's own script changes, so the others aren't timed again.
fn effect(segment: Segment, placement: Placement, pieces: [Piece]) -> Effect {
  (holds, speed) = (segment.holds, segment.slot.speed)
  own = segment.scripts.filter(script => script.has(placement.id))
  proposed = approvals.with_pieces(own, placement.id, pieces)
  added_seconds = total_seconds(proposed, speed) - total_seconds(own, speed)
  if words_over(proposed, holds) is some(words) {
    return Effect { added_seconds, excess: :words(words) }
  }

  free = placement.listing?.seconds_free else panic("a greeting on the desk has a segment")
  over = unbooked_seconds(proposed, holds, speed) - unbooked_seconds(own, holds, speed) - free
  Effect { added_seconds, excess: if over > 0 { :seconds(over) } else { none } }
}
