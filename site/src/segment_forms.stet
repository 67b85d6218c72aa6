// The dialogs in which a producer lists a segment, and changes or deletes one.
import calls
import editing { Draft }
import router
import widgets/dialog
import ../../share/slot { Slot }
import ../../src/access { Listing }
import ../../src/schedule { Suggestion }
import ./layout { Field }
import ./sponsor_views { SponsorField }

pub view NewSegment(suggestion: Suggestion, on.close) {
  // The suggestion changes with the schedule, and a field would follow it until it's typed in.
  var opened_with = suggestion
  var draft = Draft<Slot>.blank().preset((edit slot) => slot.set(@opened_with.slot))

  <dialog.Dialog aria-label="New segment" on.close={on.close()}>
    <h2>"New segment"</h2>
    <form
      edits={edit @draft}
      key={1}
      on.submit={
        _ = await Server.schedule.add(form)
        on.close()
      }
    >
      <SlotFields slot={edit @draft}/>
      <SponsorField name="sponsor_message" value={@opened_with.sponsor_message}/>
      <Field label="Mornings in a row" name="mornings" type="number" value="1" required/>
      <footer>
        <button type="button" on.click={on.close()}>"Cancel"</button>
        <button class="primary">"Add"</button>
      </footer>
    </form>
  </dialog.Dialog>
}

pub view SegmentEditor(listing: Listing, on.close) {
  var draft = Draft.of(listing.slot)
  live decision = calls.deciding_on(listing.slot)

  fn delete() {
    if await dialog.confirm("Delete this segment?", accept: "Delete", is_destructive: true) {
      await Server.schedule.delete(listing.id, @decision.seen)
      router.push("/studio")
    }
  }

  <dialog.Dialog aria-label="Change the segment" on.close={on.close()}>
    <h2>"Change the segment"</h2>
    <form
      edits={edit @draft}
      key={listing.id}
      on.submit={
        await Server.schedule.change(listing.id, form)
        on.close()
      }
    >
      <SlotFields slot={edit @draft}/>
      <footer>
        <button type="button" class="ghost danger start" on.click={await delete()}>
          "Delete segment"
        </button>
        <button type="button" on.click={on.close()}>"Cancel"</button>
        <button class="primary">"Save"</button>
      </footer>
    </form>
  </dialog.Dialog>
}

view SlotFields(edit slot: Draft<Slot>) {
  <Field label="Name" value={edit @slot.name} required/>
  <div class="pair">
    <Field label="Day" type="date" value={edit @slot.day} required/>
    <Field label="Starts (WAT)" type="time" value={edit @slot.time} required/>
    <Field label="Length in seconds" type="number" value={edit @slot.length} required/>
    <Field label="Words a minute" type="number" value={edit @slot.speed} required/>
    <Field label="Price per word (₦)" type="number" value={edit @slot.price} required/>
  </div>
  <p class="muted hint">
    "Most presenters read 130 to 170 words a minute."
    if @slot.length.value() is some(length) and @slot.speed.value() is some(speed) {
      " This has room for about {(length * speed / 60).with_commas()} words."
    }
  </p>
}
