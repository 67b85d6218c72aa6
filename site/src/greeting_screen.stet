// One greeting, as its host or a relative sees it.
import ../../src/booking { Review }
import ../../src/greetings
import ./badges { ReviewBadge }
import ./celebration_view { CelebrationHeader, ScriptCard }
import ./layout { Shell }
import ./script_view { LineText, ScriptText }

view GreetingScreen(id: Text) at "/greetings/{id}" in Shell {
  live details = await Server.greetings.one(id)
  live celebration = @details.celebration

  <title>{@celebration.introduction.celebrant}</title>
  <CelebrationHeader celebration={@celebration}/>
  if @celebration.why_closed is some(reason) { <p class="alert">{reason}</p> }
  <div class="two-up">
    <div class="stack">
      <ScriptCard celebration={@celebration}/>
      if @details.order is some(order) {
        <Wording id="introduction" title="Your introduction" review={order.review}>
          <ScriptText introduction={@celebration.introduction} lines={[]}/>
        </Wording>
      }
      if @details.line is some(own) {
        <Wording id="own-line" title="Your line" review={own.review}>
          <div class="script"><LineText line={own.line}/></div>
        </Wording>
      }
    </div>
  </div>
}

// Something that the user wrote, and what the producer has made of it.
view Wording(title: Str, review: Review, children: view(), ...div) {
  <div class="card stack" ...>
    <div class="row"><h2 class="eyebrow">{title}</h2><ReviewBadge review={review}/></div>
    match review {
      :sent_back(note) => <p class="alert danger">"The producer says: {note}"</p>
      :edit_waiting => <p class="muted hint">"The script keeps your earlier wording meanwhile."</p>
      :shared => <p class="muted hint">
        "Someone else ordered for this celebration too, so one introduction is read for you both."
      </p>
      :waiting | :approved => {}
    }
    children()
  </div>
}
