// The forms in which someone edits their own line, and a host their introduction.
import editing { Draft }
import ../../src/greetings { Celebration }
import ../../src/lines
import ../../src/orders { Particulars }
import ./author { Author, Host }
import ./line_cost { LineCost }
import ./warnings { IntroductionWarning, LineWarning }
import ./wording_fields { IntroductionFields, LineFields, PhoneField }

pub view LineEditor(celebration: Celebration, author: Author, on.close) {
  var draft = Draft.of(author.own_line().line)

  <form
    edits={edit @draft}
    key={celebration.id}
    on.submit={
      await Server.lines.change(celebration.id, form)
      on.close()
    }
  >
    <LineFields line={edit @draft}/>
    if @draft.value() is some(typed) {
      <LineCost celebration={celebration} line={typed} in_place_of={author.own_line().approved}/>
      <LineWarning celebration={celebration} author={author} line={typed}/>
    }
    <Buttons on.cancel={on.close()}/>
  </form>
}

pub view IntroductionEditor(celebration: Celebration, host: Host, on.close) {
  var draft =
    Draft.of(Particulars { introduction: celebration.introduction, phone: host.order.phone })

  // This doesn't follow a join that comes while the form is open, which would hide what's typed.
  var is_shared = host.order.review is :shared

  <form
    edits={edit @draft}
    key={celebration.id}
    on.submit={
      await Server.orders.change(celebration.id, form)
      on.close()
    }
  >
    if not @is_shared {
      <IntroductionFields introduction={edit @draft.introduction}/>
      if @draft.introduction.value() is some(typed) {
        <IntroductionWarning celebration={celebration} host={host} introduction={typed}/>
      }
    }
    <PhoneField phone={edit @draft.phone}/>
    <Buttons needs_approval={not @is_shared} on.cancel={on.close()}/>
  </form>
}

view Buttons(needs_approval: Bool = true, on.cancel) {
  <footer>
    <button type="button" on.click={on.cancel()}>"Cancel"</button>
    <button class="primary">
      if needs_approval { "Send for approval" } else { "Save" }
    </button>
  </footer>
}
