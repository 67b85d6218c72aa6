// How a producer joins a greeting to another's script.
import calls { Seen }
import icons { Icon }
import widgets/dialog
import ../../src/approvals { Submission }
import ../../src/desk { Desk, Entry }
import ../../src/joins { Target }
import ../../src/on_air { ListedScript }

// The scripts that the server would let this greeting join.
pub fn join_choices(desk: Desk, entry: Entry) -> List<ListedScript> {
  if entry.is_read { return [] }
  ids = desk.scripts.first_where(it => it.greeting_ids.has(entry.id))?.greeting_ids else [entry.id]
  moved = desk.entries.filter(it => ids.has(it.id))
  desk.scripts.filter(script => {
    script.read_at is none
      and not script.greeting_ids.has(entry.id)
      and moved.all(it => it.introduction.occasion == script.reading.introduction.occasion)
  })
}

// The other orders that are read under this one's introduction.
pub fn followers_of(desk: Desk, entry: Entry) -> List<Entry> {
  script = desk.scripts.first_where(it => it.id == entry.id) else return []
  desk.entries.filter(it => it.id != entry.id and script.greeting_ids.has(it.id))
}

// Approving an introduction, or taking it out, does the same for each of these.
pub view SharedWith(followers: List<Entry>) {
  live orders = followers.map(it => "{it.host}'s order for {it.introduction.celebrant}")

  if not @orders.is_empty() {
    <p class="alert">"This introduction is also read for {@orders.join(", and ")}."</p>
  }
}

// Points out a script whose name looks like this greeting's.
pub view JoinSuggestion(desk: Desk, entry: Entry, seen: Seen<Submission>) {
  live alike = join_choices(desk, entry)
    .first_where(script => script.reading.introduction.resembles(entry.introduction))

  if @alike is some(script) {
    <div class="suggestion">
      <Icon name={icons.merge}/>
      <p class="grows">
        "This may be the same celebration as “{script.reading.introduction.text()}” Join them, and that's read once."
      </p>
      <JoinButton key={script.id} script={script} seen={seen}/>
    </div>
  }
}

pub view JoinDialog(desk: Desk, entry: Entry, seen: Seen<Submission>, on.close) {
  <dialog.Dialog aria-label="Join to another script" on.close={on.close()}>
    <h2>"Join to another script"</h2>
    <p class="muted">
      "The lines for {entry.introduction.celebrant} will follow that script's introduction."
    </p>
    <ul class="list">
      for script in join_choices(desk, entry) {
        <li>
          <p>{script.reading.introduction.text()}</p>
          <JoinButton script={script} seen={seen} on.joined={on.close()}/>
        </li>
      }
    </ul>
    <footer><button on.click={on.close()}>"Cancel"</button></footer>
  </dialog.Dialog>
}

view JoinButton(script: ListedScript, seen: Seen<Submission>, on.joined) {
  live introduction = script.reading.introduction
  live decision = calls.deciding_on(Target { id: script.id, introduction: @introduction })

  <button
    class="small"
    aria-label="Join to {@introduction.celebrant}"
    on.click={
      await Server.joins.join(seen, @decision.seen)
      await on.joined()
    }
  >
    "Join"
  </button>
}
