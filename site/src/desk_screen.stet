// Where a producer works on one segment.
import icons { Icon }
import ../../src/desk
import ./layout { Shell }
import ./meter { Meter }
import ./segment_forms { SegmentEditor }

view DeskScreen(id: Text) at "/studio/{id}" in Shell {
  live desk = await Server.desk.open(id)
  live slot = @desk.listing.slot
  var is_editing = false

  <title>{@slot.when()}</title>
  <header>
    <hgroup><h1>{@slot.when()}</h1><p>"{@slot.name} · {@slot.speed} words a minute"</p></hgroup>
    <button class="ghost" on.click={@is_editing = true}>
      <Icon name={icons.timer}/>"Change timing"
    </button>
  </header>
  <Meter listing={@desk.listing}/>
  if @is_editing {
    <SegmentEditor listing={@desk.listing} on.close={@is_editing = false}/>
  }
}
