// A segment's sponsor's message, as a producer writes it and as the presenter reads it.
import editing { Draft }
import widgets/dialog
import ../../share/sponsor { SponsorMessage }
import ../../src/schedule

pub view SponsorText(message: Str) {
  <div class="script"><p class="as-typed">{message}</p></div>
}

pub view SponsorField(...textarea) {
  <div>
    <label>"Sponsor's message (optional)" <textarea ...></textarea></label>
    <small class="muted">"It's read last, and takes some of the segment's free seconds."</small>
  </div>
}

pub view SponsorEditor(segment_id: Text, message: SponsorMessage, on.close) {
  var draft = Draft.of(message)

  <dialog.Dialog aria-label="Thank a sponsor" on.close={on.close()}>
    <h2>"Thank a sponsor"</h2>
    <form
      edits={edit @draft}
      key={segment_id}
      on.submit={
        await Server.schedule.set_sponsor_message(segment_id, form)
        on.close()
      }
    >
      <SponsorField value={edit @draft} placeholder="Leave this blank for none."/>
      <footer>
        <button type="button" on.click={on.close()}>"Cancel"</button>
        <button class="primary">"Save"</button>
      </footer>
    </form>
  </dialog.Dialog>
}
