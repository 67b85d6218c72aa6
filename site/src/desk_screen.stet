// Where a producer works on one segment: the greetings on one side, and the scripts on the other.
import icons { Icon }
import widgets/tabs
import ../../share/money { naira }
import ../../src/desk { Desk, Entry }
import ./entry_card { EntryCard }
import ./layout { Shell }
import ./running_order { AirtimeBar, RunningOrder }
import ./segment_forms { SegmentEditor }

table Tray  | label: Str  | empty: Str {
  to_review | "To review" | "Nothing is waiting for you."
  sent_back | "Sent back" | "Nothing is back with its author."
  every     | "All"       | "Nobody has ordered for this segment yet."
}

fn Tray.has(self, entry: Entry) -> Bool {
  match self {
    :to_review => entry.all_waiting is not none
    :sent_back => entry.items.any(item => item.piece.review is :sent_back(_))
    :every => true
  }
}

view DeskScreen(id: Text, edit tray: Tray = :to_review) at "/studio/{id}" in Shell {
  live desk = await Server.desk.open(id)
  live slot = @desk.listing.slot
  var is_editing = false

  <title>{@slot.when()}</title>
  <header>
    <hgroup>
      <h1>{@slot.when()}</h1>
      <p>"{@slot.name} · {@slot.speed} words a minute · {naira(@slot.price)} a word"</p>
    </hgroup>
    <button class="ghost" on.click={@is_editing = true}>
      <Icon name={icons.timer}/>"Change timing"
    </button>
    <a class="button" href="/studio/{id}/on-air"><Icon name={icons.radio}/>"Go on air"</a>
  </header>
  <AirtimeBar desk={@desk}/>
  <div class="two-up">
    <Trays desk={@desk} tray={edit @tray}/>
    <RunningOrder desk={@desk}/>
  </div>
  if @is_editing {
    <SegmentEditor listing={@desk.listing} on.close={@is_editing = false}/>
  }
}

view Trays(desk: Desk, edit tray: Tray) {
  live shown = desk.entries.filter(entry => @tray.has(entry))

  <div class="stack">
    <tabs.Tabs
      id="trays"
      aria-label="Greetings"
      items={Tray.all}
      selected={@tray}
      on.select={@tray = value}
    >
      view label(choice) {
        "{choice.label} ({desk.entries.count(entry => choice.has(entry))})"
      }
    </tabs.Tabs>
    <tabs.Panel id="trays" class="stack">
      if @shown.is_empty() { <p class="empty">{@tray.empty}</p> }
      for entry in @shown { <EntryCard entry={entry} desk={desk}/> }
    </tabs.Panel>
  </div>
}
