// The form in which someone edits their own line.
import editing { Draft }
import ../../src/greetings { Celebration, OwnLine }
import ../../src/lines
import ./celebration_view { LineCost }
import ./wording_fields { LineFields }

pub view LineEditor(celebration: Celebration, own: OwnLine, on.close) {
  var draft = Draft.of(own.line)

  <form
    edits={edit @draft}
    key={celebration.id}
    on.submit={
      await Server.lines.change(celebration.id, form)
      on.close()
    }
  >
    <LineFields line={edit @draft}/>
    <LineCost celebration={celebration} line={@draft.value()} in_place_of={own.approved}/>
    <footer>
      <button type="button" on.click={on.close()}>"Cancel"</button>
      <button class="primary">"Send for approval"</button>
    </footer>
  </form>
}
