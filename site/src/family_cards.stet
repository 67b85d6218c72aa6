// The host's code to pass on, and who has answered it.
import avatar { Avatar }
import browser
import icons { Icon }
import widgets/dialog
import widgets/toasts
import ../../src/greetings { Celebration, Relative }
import ../../src/orders

pub view CodeCard(celebration: Celebration, code: Text) {
  var origin = ""
  live link = "{@origin}/join/{code}"
  live invitation = "I've ordered a radio greeting for {celebration.introduction.celebrant}. Add your names and a line here: {@link}"

  task find_origin { @origin = window.location.origin }

  fn copy_link() {
    if await Clipboard.write(@link) {
      toasts.show("The link is copied.", kind: :success)
    } else {
      toasts.show("Your browser wouldn't copy it. Pass on the code instead.", kind: :warning)
    }
  }

  fn renew() {
    detail = "The old code and link will stop working. Lines that have been added will stay."
    if await dialog.confirm("Change the code?", detail: detail, accept: "Change it") {
      await Server.orders.renew_code(celebration.id)
    }
  }

  <div class="card stack ticket">
    <h2 class="eyebrow">"Bring in the family"</h2>
    <p class="code">{code}</p>
    <p>"Anyone with this code can add their names and a line."</p>
    <div class="row">
      <a
        class="button primary"
        href="https://wa.me/?text={@invitation}"
        target="_blank"
        rel="noopener"
      >
        <Icon name={icons.message_circle}/>"WhatsApp"
      </a>
      <button on.click={await copy_link()}><Icon name={icons.link}/>"Copy link"</button>
      <button class="ghost" on.click={await renew()}>"Change code"</button>
    </div>
  </div>
}

pub view FamilyCard(family: List<Relative>) {
  <div class="card stack" id="family">
    <h2 class="eyebrow">"Who has added a line"</h2>
    <ul class="people">
      for i, relative in family key i {
        <li>
          <Avatar name={relative.name}/>
          <span class="name">{relative.name}</span>
          <span class="status" class.success={relative.is_in_script}>
            if relative.is_in_script { "In the script" } else { "Not in the script" }
          </span>
        </li>
      }
    </ul>
  </div>
}
