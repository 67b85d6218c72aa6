// Where a greeting's code leads, so that a relative can add a line.
import editing { Draft }
import router
import ../../share/wording { Line }
import ../../src/greetings { Celebration }
import ../../src/lines
import ./celebration_view { CelebrationHeader, ScriptCard }
import ./layout { Shell }
import ./line_cost { LineCost }
import ./warnings { NewLineWarning }
import ./wording_fields { LineFields }

view JoinScreen(code: Text) at "/join/{code}" in Shell {
  live invitation = await Server.lines.invitation(code)
  live celebration = @invitation.celebration

  <title>"Add your line"</title>
  <CelebrationHeader celebration={@celebration}/>
  <div class="two-up">
    if @invitation.has_added {
      <div class="empty">
        <p>"You already have a line in this greeting."</p>
        <a class="button primary" href="/greetings/{@celebration.id}">"See your line"</a>
      </div>
    } else if @celebration.why_closed is some(reason) {
      <p class="alert">{reason}</p>
    } else {
      <NewLineForm code={code} celebration={@celebration}/>
    }
    <ScriptCard celebration={@celebration}/>
  </div>
}

view NewLineForm(code: Text, celebration: Celebration) {
  var draft = Draft<Line>.blank()
  live opening = celebration.reading?.introduction else celebration.introduction

  <form
    class="card"
    edits={edit @draft}
    key={code}
    on.submit={
      id = await Server.lines.add(code, form)
      router.replace("/greetings/{id}")
    }
  >
    <h2>"Add your line"</h2>
    <p class="muted">"It follows “{@opening.text()}”, so go straight to your wishes."</p>
    <LineFields line={edit @draft}/>
    if @draft.value() is some(typed) {
      <LineCost celebration={celebration} line={typed}/>
      <NewLineWarning celebration={celebration} line={typed}/>
    }
    <button class="primary">"Send to the producer"</button>
  </form>
}
