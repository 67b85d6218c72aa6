// The words that a family books, and the seconds that they hold.
import ../../share/airtime
import ../../share/airtime { BookedWords, Speed }
import ../../src/booking { Allowance }
import ./meter { seconds, words }

pub view WordsBooked(allowance: Allowance) {
  <p class="allowance">
    <strong>"{words(allowance.booked)} booked"</strong>" · {allowance.spare} to spare"
  </p>
}

// For wording that's being typed, which would add so many words to those that are approved.
pub view LengthWarning(allowance: Allowance, added: Int) {
  if added > allowance.spare {
    <p class="alert warning">
      "That's {words(added - allowance.spare)} over the booking. You can send it, but it can't be approved until it's shorter or more words are booked."
    </p>
  }
}

// What a booking of so many words would take. `room` is the most seconds that it could hold.
pub view Hold(count: BookedWords, speed: Speed, room: Int) {
  live held = airtime.seconds_for(count, speed)

  <p class="hold" role="status">"Holds {seconds(@held)}"</p>
  if @held > room {
    <p class="alert warning">"That's {seconds(@held - room)} too long for this segment."</p>
  }
}
