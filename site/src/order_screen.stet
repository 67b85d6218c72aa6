// The form for a new greeting, beside the script that it would make.
import editing { Draft }
import router
import ../../share/airtime
import ../../share/airtime { BookedWords }
import ../../share/wording { Introduction, Line }
import ../../src/access { Listing }
import ../../src/orders { Request }
import ../../src/payments
import ../../src/schedule
import ./booking_views { Hold }
import ./layout { Shell }
import ./meter { Meter, SegmentOptions, seconds }
import ./payment_views { HowToPay }
import ./script_view { ScriptText }
import ./wording_fields { IntroductionFields, LineFields, PhoneField }

// No awaited query names the segment, or the form would be lost when that one starts or is deleted.
view OrderScreen(segment_id: Text) at "/order/{segment_id}" in Shell {
  live coming = await Server.schedule.coming()
  live how_to_pay = await Server.payments.how_to_pay()
  var chosen_id = segment_id
  live listing = @coming.first_where(it => it.id == @chosen_id)
  var draft = Draft<Request>.blank()
  live needed =
    (@draft.introduction.value()?.words() else 0) + (@draft.line.value()?.words() else 0)

  // The field is tied to this, so the cost that's shown is for the number that's sent.
  var booked: BookedWords? = none
  var is_typed = false

  task suggest {
    run while not @is_typed
    restart on @needed

    @booked = BookedWords.of(@needed)
  }

  <title>"Write your greeting"</title>
  <header>
    <hgroup>
      <h1>"Write your greeting"</h1>
      if @listing is some(listing) { <p>"{listing.slot.when()} · {listing.slot.name}"</p> }
    </hgroup>
  </header>
  <form
    class="two-up"
    edits={edit @draft}
    key={segment_id}
    on.submit={
      id = await Server.orders.place(form)
      router.replace("/greetings/{id}")
    }
  >
    <div class="card stack">
      <h2>"The celebration"</h2>
      <IntroductionFields introduction={edit @draft.introduction}/>
      <h2>"Your line"</h2>
      <LineFields line={edit @draft.line}/>
      <PhoneField phone={edit @draft.phone}/>
    </div>
    <div class="stack follows">
      <label>
        "Segment"
        <select name="segment_id" value={edit @chosen_id}>
          if @listing is none {
            <option value={@chosen_id}>"Choose another segment"</option>
          }
          <SegmentOptions listings={@coming}/>
        </select>
      </label>
      if @listing is some(listing) {
        <Preview
          listing={listing}
          introduction={@draft.introduction.value()}
          line={@draft.line.value()}
        />
      } else {
        <WhyClosed segment_id={@chosen_id}/>
      }
      <div>
        <label>
          "Words to book"
          <input
            name="words"
            inputmode="numeric"
            value={edit @booked}
            on.input={@is_typed = true}
            required
          />
        </label>
        <small class="muted">
          if @needed > 0 { "Your own wording needs {@needed}. " }
          "Leave some words for relatives, since their lines come out of your booking too."
        </small>
      </div>
      if @listing is some(listing) and @booked is some(count) {
        <Hold
          count={count}
          speed={listing.slot.speed}
          price={listing.slot.price}
          room={listing.seconds_free}
        />
      }
      <button class="primary">"Order this greeting"</button>
      <div class="muted hint">
        <p>"Your seconds are held as soon as you order. You pay the station separately."</p>
        <HowToPay text={@how_to_pay}/>
      </div>
    </div>
  </form>
}

view WhyClosed(segment_id: Text) {
  live asked = Server.schedule.one(segment_id)

  if @asked.failure is some(refusal) { <p class="alert warning">{refusal.message}</p> }
}

view Preview(listing: Listing, introduction: Introduction?, line: Line?) {
  live words = (introduction?.words() else 0) + (line?.words() else 0)
  live needed = airtime.seconds_for(@words, listing.slot.speed)

  <div class="card stack paper">
    <h2 class="eyebrow">"How it will sound"</h2>
    if introduction is some(opening) {
      <ScriptText introduction={opening} lines={if line is some(own) { [own] } else { [] }}/>
      <p class="timing" role="status">"{@words} words · {seconds(@needed)}"</p>
    } else {
      <p class="muted">"Say who it's for, and the script will appear here."</p>
    }
    <Meter listing={listing} title="The segment so far"/>
  </div>
}
