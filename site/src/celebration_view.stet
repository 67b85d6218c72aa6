// What everyone in a family sees of a greeting.
import ../../src/greetings { Celebration }
import ./badges { StageBadge }
import ./booking_views { WordsBooked }
import ./meter { Meter, seconds }
import ./script_view { ScriptText }
import ./wording_fields { OccasionIcon }

pub view CelebrationHeader(celebration: Celebration, children: view()) {
  live occasion = celebration.introduction.occasion

  <header class="celebration">
    <span class="emblem {@occasion.name}"><OccasionIcon occasion={@occasion}/></span>
    <hgroup>
      <h1>{celebration.introduction.celebrant}</h1>
      <p>
        "{@occasion.label} greeting, ordered by {celebration.host}"
        if celebration.listing is some(listing) { " · {listing.slot.when()} WAT" }
      </p>
    </hgroup>
    <StageBadge stage={celebration.stage}/>
    children()
  </header>
}

// `children` go beside the words that are booked.
pub view ScriptCard(celebration: Celebration, children: view()) {
  <div class="card stack paper" id="script">
    <h2 class="eyebrow">
      if celebration.stage is :read(_) { "As it was read" } else { "The script" }
    </h2>
    if celebration.reading is some(reading) {
      <ScriptText introduction={reading.introduction} lines={reading.lines}/>
      <p class="timing">"{reading.words} words · {seconds(reading.seconds)}"</p>
    } else if celebration.stage is :canceled {
      <p class="muted">"There's no script, since this greeting won't be read."</p>
    } else {
      <p class="muted">
        "Nothing is approved yet. Wording appears here as the producer approves it."
      </p>
    }
    if celebration.allowance is some(allowance) and celebration.stage is not :canceled {
      <div class="row booked">
        <WordsBooked allowance={allowance}/>
        children()
      </div>
    }
    if celebration.why_closed is none and celebration.listing is some(listing) {
      <Meter listing={listing} title="The whole segment"/>
    }
  </div>
}
