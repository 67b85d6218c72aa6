// The forms in which someone edits their own line, and a host their introduction.
import editing { Draft }
import ../../src/greetings { Celebration, OwnLine, OwnOrder }
import ../../src/lines
import ../../src/orders { Particulars }
import ./celebration_view { LineCost }
import ./warnings { IntroductionWarning }
import ./wording_fields { IntroductionFields, LineFields, PhoneField }

pub view LineEditor(celebration: Celebration, order: OwnOrder?, own: OwnLine, on.close) {
  var draft = Draft.of(own.line)

  <form
    edits={edit @draft}
    key={celebration.id}
    on.submit={
      await Server.lines.change(celebration.id, form)
      on.close()
    }
  >
    <LineFields line={edit @draft}/>
    <LineCost
      celebration={celebration}
      line={@draft.value()}
      in_place_of={own.approved}
      order={order}
    />
    <Buttons on.cancel={on.close()}/>
  </form>
}

pub view IntroductionEditor(celebration: Celebration, order: OwnOrder, own: OwnLine?, on.close) {
  var draft = Draft.of(Particulars { introduction: celebration.introduction, phone: order.phone })

  // This doesn't follow a join that comes while the form is open, which would hide what's typed.
  var is_shared = order.review is :shared

  <form
    edits={edit @draft}
    key={celebration.id}
    on.submit={
      await Server.orders.change(celebration.id, form)
      on.close()
    }
  >
    if not @is_shared {
      <IntroductionFields introduction={edit @draft.introduction}/>
      if @draft.introduction.value() is some(typed) {
        <IntroductionWarning
          celebration={celebration}
          order={order}
          introduction={typed}
          own={own}
        />
      }
    }
    <PhoneField phone={edit @draft.phone}/>
    <Buttons needs_approval={not @is_shared} on.cancel={on.close()}/>
  </form>
}

view Buttons(needs_approval: Bool = true, on.cancel) {
  <footer>
    <button type="button" on.click={on.cancel()}>"Cancel"</button>
    <button class="primary">
      if needs_approval { "Send for approval" } else { "Save" }
    </button>
  </footer>
}
