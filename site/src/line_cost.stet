// What a line that's being typed would add to the script.
import ../../share/airtime
import ../../share/airtime { Speed }
import ../../share/wording { Line }
import ../../src/greetings { Celebration }
import ./meter { seconds }

pub view LineCost(celebration: Celebration, line: Line, in_place_of: Line? = none) {
  listing = celebration.listing else return
  added = added_seconds(celebration, listing.slot.speed, line, in_place_of)

  <p class="timing" role="status">
    "{line.words()} words · {if added < 0 { "saves" } else { "adds" }} {seconds(added.abs())}"
  </p>
}

// Until there's a script, the line is timed after just the introduction.
pub fn added_seconds(
  celebration: Celebration,
  speed: Speed,
  line: Line,
  in_place_of: Line?,
) -> Int {
  before = celebration.reading?.words else celebration.introduction.words()
  after = before - (in_place_of?.words() else 0) + line.words()
  airtime.seconds_for(after, speed) - airtime.seconds_for(before, speed)
}
