// The words that a family books, with their seconds and their cost.
import editing { Draft }
import widgets/dialog
import ../../share/airtime
import ../../share/airtime { BookedWords, Speed }
import ../../share/money { Price, naira }
import ../../src/access { Listing }
import ../../src/placement { Allowance }
import ../../src/rebooking
import ./layout { Field }
import ./meter { seconds, words }

pub view WordsBooked(allowance: Allowance) {
  <p class="allowance">
    <strong>"{words(allowance.booked)} booked"</strong>" · {allowance.spare} to spare"
  </p>
}

// What a booking of so many words would take. `room` is the most seconds that it could hold.
pub view Hold(count: BookedWords, speed: Speed, price: Price, room: Int) {
  live held = airtime.seconds_for(count, speed)

  <p class="hold" role="status">"Holds {seconds(@held)} · costs {naira(count * price)}"</p>
  if @held > room {
    <p class="alert warning">"That's {seconds(@held - room)} too long for this segment."</p>
  }
}

pub view BookingEditor(id: Text, allowance: Allowance, price: Price, listing: Listing, on.close) {
  var draft = Draft.of(allowance.booked)
  live speed = listing.slot.speed
  live room = listing.seconds_free + airtime.seconds_for(allowance.booked, @speed)

  <dialog.Dialog aria-label="Change the booking" on.close={on.close()}>
    <h2>"Change the booking"</h2>
    <form
      edits={edit @draft}
      key={id}
      on.submit={
        await Server.rebooking.change_words(id, form)
        on.close()
      }
    >
      <Field label="Words to book" inputmode="numeric" value={edit @draft} required/>
      <p class="muted hint">
        "It has {words(allowance.booked - allowance.spare)} approved, and the segment has {seconds(listing.seconds_free)} free."
      </p>
      if @draft.value() is some(count) {
        <Hold count={count} speed={@speed} price={price} room={@room}/>
      }
      <footer>
        <button type="button" on.click={on.close()}>"Cancel"</button>
        <button class="primary">"Save"</button>
      </footer>
    </form>
  </dialog.Dialog>
}
