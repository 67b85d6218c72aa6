// Telling an author that their wording is over the booking, as it's typed and once it's saved.
import ../../share/wording { Introduction, Line }
import ../../src/greetings { Celebration, OwnLine, OwnOrder }
import ./meter { words }

// Only a host has an `order`. A relative's line that would start the script needs room for the
// introduction too.
pub view LineWarning(
  celebration: Celebration,
  order: OwnOrder?,
  line: Line,
  in_place_of: Line?,
  is_saved: Bool = false,
) {
  if order is some(own) {
    <HostWarning
      overrun={hosts_overrun(celebration, own, celebration.introduction, line, in_place_of)}
      beside={:line}
      is_saved={is_saved}
    />
  } else if celebration.allowance is some(allowance) {
    opening = if celebration.reading is none { celebration.introduction.words() } else { 0 }
    over = opening + line.words() - (in_place_of?.words() else 0) - allowance.spare
    if over > 0 { <PartWarning over={over} is_saved={is_saved}/> }
  }
}

pub view IntroductionWarning(
  celebration: Celebration,
  order: OwnOrder,
  introduction: Introduction,
  own: OwnLine?,
  is_saved: Bool = false,
) {
  if own is some(it) {
    <HostWarning
      overrun={hosts_overrun(celebration, order, introduction, it.line, it.approved)}
      beside={:introduction}
      is_saved={is_saved}
    />
  }
}

// The two things that a host writes.
type Part = introduction | line

// `waiting` are the host's parts that need approval.
data Overrun { over: Int, waiting: List<Part> }

// The one count for a host. It returns none if this introduction and line fit the booking, beside
// their relatives' approved lines.
fn hosts_overrun(
  celebration: Celebration,
  order: OwnOrder,
  introduction: Introduction,
  line: Line,
  approved_line: Line?,
) -> Overrun? {
  var over = -(try celebration.allowance).spare, waiting = List<Part>()
  if order.review is not :shared and order.approved != introduction {
    over += introduction.words() - (order.approved?.words() else 0)
    waiting.push(:introduction)
  }

  if approved_line != line {
    over += line.words() - (approved_line?.words() else 0)
    waiting.push(:line)
  }

  if over > 0 { Overrun { over, waiting } } else { none }
}

// A form may be open on wording that's approved already, while the other part is what's over.
view HostWarning(overrun: Overrun?, beside: Part, is_saved: Bool) {
  Overrun { over, waiting } = overrun else return

  match waiting {
    [part] if part == beside => <PartWarning over={over} is_saved={is_saved}/>
    [other] => <PartWarning subject="Your {other.name} is" over={over} is_saved={true}/>
    else => <p class="alert warning">
      "Your introduction and line are together {words(over)} over the booking. "
      if is_saved { "They" } else { "You can send it, but they" }
      " can't both be approved until they're shorter or more words are booked."
    </p>
  }
}

view PartWarning(subject: Str = "That's", over: Int, is_saved: Bool) {
  <p class="alert warning">
    "{subject} {words(over)} over the booking. "
    if is_saved { "It" } else { "You can send it, but it" }
    " can't be approved until it's shorter or more words are booked."
  </p>
}
