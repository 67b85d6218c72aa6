// Every warning to an author that their wording is too long, as it's typed and once it's saved.
import ../../share/wording { Introduction, Line }
import ../../src/greetings { Celebration }
import ./author { Author, Host }
import ./line_cost { added_seconds }
import ./meter { words }

// For a relative's first line.
pub view NewLineWarning(celebration: Celebration, line: Line) {
  <AirtimeWarning celebration={celebration} line={line} in_place_of={none}/>
  <RelativeWarning celebration={celebration} line={line} in_place_of={none} is_saved={false}/>
}

pub view LineWarning(celebration: Celebration, author: Author, line: Line, is_saved: Bool = false) {
  // Its form may still be open.
  if celebration.stage is :canceled { return }

  approved = author.own_line().approved

  if not is_saved {
    <AirtimeWarning celebration={celebration} line={line} in_place_of={approved}/>
  }
  match author {
    :host(host) => <HostWarning
      overrun={hosts_overrun(celebration, host, celebration.introduction, line)}
      beside={:line}
      is_saved={is_saved}
    />
    :relative(_) => <RelativeWarning
      celebration={celebration}
      line={line}
      in_place_of={approved}
      is_saved={is_saved}
    />
  }
}

pub view IntroductionWarning(
  celebration: Celebration,
  host: Host,
  introduction: Introduction,
  is_saved: Bool = false,
) {
  <HostWarning
    overrun={hosts_overrun(celebration, host, introduction, host.line.line)}
    beside={:introduction}
    is_saved={is_saved}
  />
}

// A greeting from before bookings gets only this one, since it has no booking to go over.
view AirtimeWarning(celebration: Celebration, line: Line, in_place_of: Line?) {
  if celebration.allowance is none
      and celebration.listing is some(listing)
      and added_seconds(celebration, listing.slot.speed, line, in_place_of) > listing.seconds_free {
    <p class="alert warning">
      "That's more than the segment has free. A shorter line is likelier to be approved."
    </p>
  }
}

// A line that would start the script needs room for the introduction too.
view RelativeWarning(celebration: Celebration, line: Line, in_place_of: Line?, is_saved: Bool) {
  allowance = celebration.allowance else return
  opening = if celebration.reading is none { celebration.introduction.words() } else { 0 }
  over = opening + line.words() - (in_place_of?.words() else 0) - allowance.spare

  if over > 0 { <PartWarning over={over} is_saved={is_saved}/> }
}

// The two things that a host writes.
type Part = introduction | line

// `waiting` are the host's parts that need approval.
data Overrun { over: Int, waiting: List<Part> }

// The one count for a host. It returns none if this introduction and line fit the booking, beside
// their relatives' approved lines.
fn hosts_overrun(
  celebration: Celebration,
  host: Host,
  introduction: Introduction,
  line: Line,
) -> Overrun? {
  (order, approved_line) = (host.order, host.line.approved)
  var over = -(try celebration.allowance).spare, waiting = List<Part>()
  if order.review is not :shared and order.approved != introduction {
    over += introduction.words() - (order.approved?.words() else 0)
    waiting.push(:introduction)
  }

  if approved_line != line {
    over += line.words() - (approved_line?.words() else 0)
    waiting.push(:line)
  }

  if over > 0 { Overrun { over, waiting } } else { none }
}

// A form may be open on wording that's approved already, while the other part is what's over.
view HostWarning(overrun: Overrun?, beside: Part, is_saved: Bool) {
  Overrun { over, waiting } = overrun else return

  match waiting {
    [part] if part == beside => <PartWarning over={over} is_saved={is_saved}/>
    [other] => <PartWarning subject="Your {other.name} is" over={over} is_saved={true}/>
    else => <p class="alert warning">
      "Your introduction and line are together {words(over)} over the booking. "
      if is_saved { "They" } else { "You can send it, but they" }
      " can't both be approved until they're shorter or more words are booked."
    </p>
  }
}

view PartWarning(subject: Str = "That's", over: Int, is_saved: Bool) {
  <p class="alert warning">
    "{subject} {words(over)} over the booking. "
    if is_saved { "It" } else { "You can send it, but it" }
    " can't be approved until it's shorter or more words are booked."
  </p>
}
