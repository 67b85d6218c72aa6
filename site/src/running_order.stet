// A segment's scripts, as a bar of airtime and as a list.
import extra/sortable { Sortable }
import ../../share/airtime
import ../../share/sponsor { sponsor_seconds }
import ../../src/desk { Desk }
import ../../src/greetings { Reading }
import ../../src/on_air { ListedScript }
import ./meter { seconds, share_of }
import ./script_view { ScriptText }
import ./sponsor_views { SponsorEditor, SponsorText }

pub view AirtimeBar(desk: Desk) {
  live length = desk.listing.slot.length
  live free = desk.listing.seconds_free
  live left = desk.seconds_left
  live saved = desk.scripts.sum(script => seconds_saved(script.reading, desk.listing.slot.speed))

  <div class="card airtime">
    <div class="row">
      <p class="left" class.warning={@free * 5 < @length}>
        <strong>{seconds(@free)}</strong>" free"
      </p>
      <p class="left" class.warning={@left * 5 < @length}>
        <strong>{seconds(@left)}</strong>" left"
      </p>
      <p class="muted end">
        "{airtime.clock(@length - @left)} of {airtime.clock(@length)} is filled"
      </p>
    </div>
    <div class="blocks" aria-hidden="true">
      for position, script in desk.scripts {
        <span
          class={script.reading.introduction.occasion.name}
          style.width="{share_of(script.reading.seconds, @length)}%"
        >
          "{position + 1}"
        </span>
      }
      if desk.sponsor_message != "" {
        taken = sponsor_seconds(desk.sponsor_message, desk.listing.slot.speed)
        <span class="sponsor" style.width="{share_of(taken, @length)}%"></span>
      }
    </div>
    if @saved > 0 {
      <p class="muted hint">"Sharing introductions saves {seconds(@saved)}."</p>
    }
  </div>
}

// Compares the script with each of its lines as a greeting of its own.
fn seconds_saved(reading: Reading, speed: airtime.Speed) -> Int {
  if reading.lines.is_empty() { return 0 }
  apart = reading.lines.sum(
    line => airtime.seconds_for(reading.introduction.words() + line.words(), speed)
  )
  apart - reading.seconds
}

pub view RunningOrder(desk: Desk) {
  live scripts = with_pending_moves(
    desk.scripts,
    Server.on_air.reorder.pending.map(it => (it.args.id, it.args.before)),
  )
  var is_editing = false

  <div class="stack" id="running-order">
    <h2>"Running order"</h2>
    if @scripts.is_empty() {
      <p class="empty">"Scripts appear here as you approve them."</p>
    } else {
      <Sortable
        items={@scripts}
        id={script => script.id}
        name={script => script.reading.introduction.celebrant}
        label="Running order"
        by_handle_only={true}
        on.move={Server.on_air.reorder(desk.listing.id, value.id, value.before)}
      >
        view row(script) { <ScriptRow script={script} scripts={@scripts}/> }
      </Sortable>
    }
    if desk.sponsor_message != "" { <SponsorRow desk={desk}/> }
    <button class="small" on.click={@is_editing = true}>
      if desk.sponsor_message == "" {
        "Add a sponsor's message"
      } else {
        "Change the sponsor's message"
      }
    </button>
  </div>
  if @is_editing {
    <SponsorEditor
      segment_id={desk.listing.id}
      message={desk.sponsor_message}
      on.close={@is_editing = false}
    />
  }
}

// This is outside the list that's sorted, since it's always last.
view SponsorRow(desk: Desk) {
  live starts_at = desk.scripts.sum(it => it.reading.seconds)
  live taken = sponsor_seconds(desk.sponsor_message, desk.listing.slot.speed)

  <div class="card listed-script sponsor">
    <div class="row">
      <span class="badge primary">"Sponsor's message"</span>
      <span class="timing">"At {airtime.clock(@starts_at)} · {seconds(@taken)}"</span>
    </div>
    <SponsorText message={desk.sponsor_message}/>
  </div>
}

// A script stays where it was dropped while the server is asked. A move is its id and the next
// one's.
fn with_pending_moves(saved: [ListedScript], moves: [(Text, Text?)]) -> List<ListedScript> {
  var scripts: List<ListedScript> = copy saved
  for (id, before) in moves {
    moved = scripts.remove(scripts.find_where(it => it.id == id) else continue)
    scripts.insert(scripts.find_where(it => it.id == before) else scripts.size, moved)
  }

  scripts
}

view ScriptRow(script: ListedScript, scripts: List<ListedScript>) {
  live position = scripts.find_where(it => it.id == script.id) else 0
  live starts_at = scripts[..@position].sum(it => it.reading.seconds)

  <div class="listed-script">
    <div class="row">
      <span class="position {script.reading.introduction.occasion.name}">"{@position + 1}"</span>
      <span class="timing">
        "At {airtime.clock(@starts_at)} · {seconds(script.reading.seconds)}"
      </span>
      if script.read_at is not none { <span class="badge primary end">"Read"</span> }
    </div>
    <ScriptText introduction={script.reading.introduction} lines={script.reading.lines}/>
  </div>
}
