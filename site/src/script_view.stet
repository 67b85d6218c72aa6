// A script, set out as the presenter reads it.
import ../../share/airtime { word_count }
import ../../share/wording { Introduction, Line }

pub view ScriptText(introduction: Introduction, lines: List<Line>) {
  <div class="script">
    <p class="opening">{introduction.text()}</p>
    <Pronunciation introduction={introduction}/>
    for i, line in lines key i { <LineText line={line}/> }
  </div>
}

pub view Pronunciation(introduction: Introduction) {
  if word_count(introduction.pronunciation) > 0 {
    <small class="say">"Say it: {introduction.pronunciation}"</small>
  }
}

pub view LineText(line: Line) {
  <p class="line"><b>{line.lead_in()}</b>" {line.message.trim()}"</p>
}
