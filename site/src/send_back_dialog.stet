// Asks a producer why some wording is being sent back.
import calls { Seen }
import widgets/dialog
import ../../src/approvals { Submission }
import ../../src/desk { Entry, Item }
import ./joining { SharedWith }

pub view SendBackDialog(item: Item, followers: List<Entry>, seen: Seen<Submission>, on.close) {
  live is_line = item.piece.wording is :line(_, _)

  <dialog.Dialog aria-label="Send it back" on.close={on.close()}>
    <h2>"Send it back"</h2>
    <form
      on.submit={
        await Server.approvals.send_back(seen, item.position, form)
        on.close()
      }
    >
      <p class="script">{item.text}</p>
      if item.piece.review is :approved {
        <p class="alert warning">
          if @is_line {
            "This takes the line out of the script."
          } else {
            "This takes the whole script out of the running order."
          }
        </p>
      } else if item.in_script is some(earlier) {
        <p class="muted hint">"The script has their earlier wording: “{earlier}”"</p>
        <label>
          <input type="checkbox" name="drops_earlier"/>
          if @is_line { "Take that out too" } else { "Take that out too, with the whole script" }
        </label>
      }
      if not @is_line { <SharedWith followers={followers}/> }
      <div>
        <label>
          "What should they change?" <textarea name="note" required autofocus></textarea>
        </label>
      </div>
      <footer>
        <button type="button" on.click={on.close()}>"Cancel"</button>
        <button class="primary">"Send back with this note"</button>
      </footer>
    </form>
  </dialog.Dialog>
}
