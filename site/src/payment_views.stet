// Payment, as a listener and a producer each see it.
import editing { Draft }
import widgets/dialog
import ../../src/greetings { OwnOrder }
import ../../src/payments { Instructions }

pub view PaymentCard(order: OwnOrder, how_to_pay: Text) {
  <div class="card stack" id="payment">
    <div class="row">
      <h2 class="eyebrow">"Payment"</h2>
      <span class="badge" class.success={order.is_paid}>
        if order.is_paid { "Paid" } else { "Not paid yet" }
      </span>
    </div>
    if order.is_paid {
      <p>"The station has your payment. Thank you!"</p>
    } else {
      <HowToPay text={how_to_pay}/>
      <p class="muted hint">"Quote your phone number, {order.phone}, when you pay."</p>
    }
  </div>
}

pub view HowToPay(text: Text) {
  <p class="instructions">
    if text.is_blank() { "Ask the station how to pay." } else { {text} }
  </p>
}

// The box shows the value that's being saved until the server replies.
pub view PaidBox(id: Text, celebrant: Text, is_paid: Bool) {
  live shown = Server.payments.set_paid.pending_for(id)?.is_paid else is_paid

  <label class="paid">
    <input
      type="checkbox"
      aria-label="Paid for {celebrant}"
      checked={@shown}
      on.change={Server.payments.set_paid(id, checked)}
    />
    "Paid"
  </label>
}

pub view InstructionsEditor(text: Instructions, on.close) {
  var draft = Draft.of(text)

  <dialog.Dialog aria-label="How listeners pay" on.close={on.close()}>
    <h2>"How listeners pay"</h2>
    <form
      edits={edit @draft}
      key={1}
      on.submit={
        await Server.payments.set_how_to_pay(form)
        on.close()
      }
    >
      <div>
        <label>
          "Your price, and where to pay it"
          <textarea
            placeholder="₦2,000 a greeting, by transfer or at the front desk."
            value={edit @draft}
          ></textarea>
        </label>
      </div>
      <footer>
        <button type="button" on.click={on.close()}>"Cancel"</button>
        <button class="primary">"Save"</button>
      </footer>
    </form>
  </dialog.Dialog>
}
