// The menu from which a host or a producer moves or cancels a greeting.
import calls { Seen }
import icons { Icon }
import widgets/dialog
import widgets/menus
import ../../src/rebooking
import ../../src/schedule
import ./meter { SegmentOptions }

// This is always said, since a producer may join an order to it while the question is open.
const what_stays =
  "If other orders share its introduction, that stays in their script until another is approved."

// `children` are any other items.
pub view RebookingMenu(id: Text, celebrant: Text, segment_id: Text, children: view()) {
  var is_moving = false
  live decision = calls.deciding_on(segment_id)

  fn cancel() {
    is_sure = await dialog.confirm(
      "Cancel the greeting for {celebrant}?",
      detail: "None of its lines will be read, and this can't be undone. {what_stays} Any refund is up to the station.",
      accept: "Cancel the greeting",
      decline: "Keep it",
      is_destructive: true,
    )
    if is_sure { await Server.rebooking.cancel(id, @decision.seen) }
  }

  <menus.Menu class="ghost icon" aria-label="More for {celebrant}">
    view label() { <Icon name={icons.ellipsis}/> }
    children()
    <menus.MenuItem on.click={@is_moving = true}>"Move to another segment…"</menus.MenuItem>
    <menus.MenuItem on.click={await cancel()}>"Cancel this greeting…"</menus.MenuItem>
  </menus.Menu>
  if @is_moving {
    <MoveDialog
      id={id}
      segment_id={segment_id}
      from={@decision.seen}
      on.close={@is_moving = false}
    />
  }
}

view MoveDialog(id: Text, segment_id: Text, from: Seen<Text>, on.close) {
  live coming = Server.schedule.coming()
  live choices = (@coming else []).filter(listing => listing.id != segment_id)

  <dialog.Dialog aria-label="Move to another segment" on.close={on.close()}>
    <h2>"Move to another segment"</h2>
    <form
      on.submit={
        await Server.rebooking.move(id, from, form)
        on.close()
      }
    >
      if @coming is not none and @choices.is_empty() {
        <p class="empty">"No other segment is open yet."</p>
      } else {
        <label>
          "New segment"
          <select name="to" required>
            <SegmentOptions listings={@choices}/>
          </select>
        </label>
        <p class="muted hint">
          "Every line and any booking go with it, and the wording has to be approved again there. {what_stays}"
        </p>
      }
      <footer>
        <button type="button" on.click={on.close()}>"Cancel"</button>
        <button class="primary" disabled={@choices.is_empty()}>"Move it"</button>
      </footer>
    </form>
  </dialog.Dialog>
}
