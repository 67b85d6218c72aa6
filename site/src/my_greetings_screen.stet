// The greetings that a listener has ordered or added a line to.
import ../../src/greetings { Summary }
import ./badges { StageBadge }
import ./layout { Shell }
import ./wording_fields { OccasionIcon }

view MyGreetingsScreen() at "/greetings" in Shell {
  live mine = await Server.greetings.mine()

  <title>"My greetings"</title>
  <h1>"My greetings"</h1>
  if @mine.is_empty() {
    <div class="empty">
      <p>"The greetings that you order or add a line to will be here."</p>
      <a class="button primary" href="/">"Order a greeting"</a>
    </div>
  }
  <ul class="cards">
    for greeting in @mine { <GreetingCard greeting={greeting}/> }
  </ul>
}

view GreetingCard(greeting: Summary) {
  live occasion = greeting.introduction.occasion

  <li class="card greeting-card">
    <span class="emblem {@occasion.name}"><OccasionIcon occasion={@occasion}/></span>
    <div>
      <a class="cover" href="/greetings/{greeting.id}">{greeting.introduction.celebrant}</a>
      if greeting.slot is some(slot) { <p>{slot.when()}</p> }
      <p class="muted">
        "{@occasion.label} · {if greeting.is_host { "you ordered it" } else { "you added a line" }}"
      </p>
      <div class="row">
        <StageBadge stage={greeting.stage}/>
        if greeting.is_sent_back { <span class="badge danger">"Needs a change"</span> }
      </div>
    </div>
  </li>
}
