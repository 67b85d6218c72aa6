// The front page, where a listener chooses a segment.
import router
import ../../share/lagos
import ../../share/money { naira }
import ../../src/access { Listing }
import ../../src/lines
import ../../src/schedule
import ./layout { Shell }
import ./meter { Meter }

view HomeScreen() at "/" in Shell {
  live coming = await Server.schedule.coming()
  live days = Set.of(@coming.map(listing => listing.slot.day))

  <title>"Order a greeting"</title>
  <section class="sunrise banner">
    <h1>"Who are we celebrating?"</h1>
    <p>"Choose a morning and write your greeting. Then pass its code to the family."</p>
    <CodeForm/>
  </section>
  <header><hgroup><h2>"Choose a segment"</h2><p>"Times are Nigerian (WAT)."</p></hgroup></header>
  if @coming.is_empty() {
    <p class="empty">"No segments are open yet. Check back soon."</p>
  }
  <div class="days">
    for day in @days key day {
      <div class="card day">
        <h3>{lagos.day_text(day)}</h3>
        <ul>
          for listing in @coming if listing.slot.day == day { <SegmentChoice listing={listing}/> }
        </ul>
      </div>
    }
  </div>
}

view CodeForm() {
  // The code is tried first, so that a mistake in it is shown here, where it can be mended.
  fn open(code: Text) {
    _ = await Server.lines.invitation(code)
    router.push("/join/{code.trim()}")
  }

  <form class="code-form light" on.submit={await open(form)}>
    <label>
      "Have a code?"
      <input
        name="code"
        placeholder="K7QM3-XPA29"
        autocomplete="off"
        autocapitalize="characters"
        required
      />
    </label>
    <button class="primary">"Add my line"</button>
  </form>
}

view SegmentChoice(listing: Listing) {
  <li class="stack">
    <div class="row">
      <div>
        <strong class="time">{lagos.clock_text(listing.slot.time)}</strong>
        <p class="muted">"{listing.slot.name} · {naira(listing.slot.price)} a word"</p>
      </div>
      if listing.seconds_free > 0 {
        <a
          class="button primary cover end"
          href="/order/{listing.id}"
          aria-label="Order for {listing.slot.when()}"
        >
          "Order"
        </a>
      }
    </div>
    <Meter listing={listing}/>
  </li>
}
