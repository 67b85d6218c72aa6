// The scripts in large type, to read from in the studio or to print.
import calls
import icons { Icon }
import widgets/dialog
import ../../share/airtime
import ../../share/lagos
import ../../share/slot { Slot }
import ../../share/sponsor { sponsor_seconds }
import ../../src/on_air { ListedScript }
import ./layout { Layout }
import ./meter { seconds }
import ./script_view { ScriptText }
import ./sponsor_views { SponsorText }

view OnAirScreen(id: Text) at "/studio/{id}/on-air" in Layout {
  live sheet = await Server.on_air.cue_sheet(id)
  live slot = @sheet.slot
  live unread = @sheet.scripts.filter(script => script.read_at is none)
  live sponsors_time = sponsor_seconds(@sheet.sponsor_message, @slot.speed)

  task live { await Server.follow_changes() }

  <title>"On air: {@slot.when()}"</title>
  <div class="on-air dark">
    <header>
      <a class="button ghost icon" href="/studio/{id}" aria-label="Back to the desk">
        <Icon name={icons.arrow_left}/>
      </a>
      <hgroup class="grows">
        <h1>{@slot.name}</h1><p>"{@slot.when()} · {@slot.speed} words a minute"</p>
      </hgroup>
      <p class="to-go" role="status">
        <strong>
          {airtime.clock(@unread.sum(script => script.reading.seconds) + @sponsors_time)}
        </strong>
        " to go · {@sheet.scripts.size - @unread.size} of {@sheet.scripts.size} read"
      </p>
      <button class="ghost wide-only" on.click={Window.print()}>
        <Icon name={icons.printer}/>"Print"
      </button>
    </header>
    <main>
      if @sheet.scripts.is_empty() and @sheet.sponsor_message == "" {
        <p class="empty">"No script has been approved for this segment."</p>
      }
      for position, script in @sheet.scripts {
        <Cue
          script={script}
          number={position + 1}
          segment_id={id}
          slot={@slot}
          is_next={@unread.first()?.id == script.id}
        />
      }
      if @sheet.sponsor_message != "" {
        <article class="cue sponsor" class.next={@unread.is_empty()}>
          <div class="row">
            <span class="badge primary">"Sponsor's message"</span>
            <p class="grows">{seconds(@sponsors_time)}</p>
          </div>
          <SponsorText message={@sheet.sponsor_message}/>
        </article>
      }
    </main>
  </div>
}

// A script folds away once it's read, which brings up the next.
view Cue(script: ListedScript, number: Int, segment_id: Text, slot: Slot, is_next: Bool) {
  live introduction = script.reading.introduction
  live decision = calls.deciding_on(script.reading)

  fn mark_read() {
    if lagos.date(Clock.now()) < slot.day {
      detail = "This segment isn't until {lagos.day_text(slot.day)}. The family will see it as read on air."
      if not await dialog.confirm(
        "Mark it as read already?",
        detail: detail,
        accept: "Yes, it's read",
      ) {
        return
      }
    }

    await Server.on_air.mark_read(segment_id, script.id, @decision.seen)
  }

  <article class="cue" class.next={is_next} class.done={script.read_at is not none}>
    <div class="row">
      <span class="position {@introduction.occasion.name}">"{number}"</span>
      if script.read_at is some(at) {
        <p class="grows">
          "{@introduction.celebrant}, read at {lagos.clock_text(lagos.time_of_day(at))}"
        </p>
        <button
          class="small ghost"
          aria-label="Undo {@introduction.celebrant}"
          on.click={await Server.on_air.mark_unread(segment_id, script.id)}
        >
          "Undo"
        </button>
      } else {
        <p class="grows">"{@introduction.occasion.label} · {seconds(script.reading.seconds)}"</p>
      }
    </div>
    if script.read_at is none {
      <ScriptText introduction={@introduction} lines={script.reading.lines}/>
      <button
        class.primary={is_next}
        aria-label="Mark {@introduction.celebrant} as read"
        on.click={await mark_read()}
      >
        <Icon name={icons.check}/>"Mark as read"
      </button>
    }
  </article>
}
