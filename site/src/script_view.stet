// A script, set out as the presenter reads it.
import ../../share/blanks { is_filled_in }
import ../../share/wording { Introduction, Line }

pub view ScriptText(introduction: Introduction, lines: List<Line>) {
  <div class="script">
    <p class="opening">{introduction.text()}</p>
    <Pronunciation introduction={introduction}/>
    for i, line in lines key i { <LineText line={line}/> }
  </div>
}

pub view Pronunciation(introduction: Introduction) {
  if is_filled_in(introduction.pronunciation) {
    <small class="say">"Say it: {introduction.pronunciation}"</small>
  }
}

pub view LineText(line: Line) {
  <p class="line"><b>{line.lead_in()}</b>" {line.message.trim()}"</p>
}
