// The words that a family books, and the seconds that they hold.
import ../../share/airtime
import ../../share/airtime { BookedWords, Speed }
import ./meter { seconds }

// What a booking of so many words would take. `room` is the most seconds that it could hold.
pub view Hold(count: BookedWords, speed: Speed, room: Int) {
  live held = airtime.seconds_for(count, speed)

  <p class="hold" role="status">"Holds {seconds(@held)}"</p>
  if @held > room {
    <p class="alert warning">"That's {seconds(@held - room)} too long for this segment."</p>
  }
}
