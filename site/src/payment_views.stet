// Payment, as a listener and a producer each see it.
import editing { Draft }
import widgets/dialog
import ../../share/money { Bill, naira }
import ../../src/greetings { OwnOrder }
import ../../src/payments { Instructions }

// The host of a canceled greeting isn't asked to pay.
pub view PaymentCard(order: OwnOrder, how_to_pay: Text, is_canceled: Bool) {
  live bill = order.bill

  <div class="card stack" id="payment">
    <div class="row">
      <h2 class="eyebrow">"Payment"</h2>
      if @bill.is_settled() {
        <span class="badge success">"Paid"</span>
      } else if @bill.paid is none {
        <span class="badge">
          if is_canceled { "Not paid" } else { "Not paid yet" }
        </span>
      }
      <Difference bill={@bill}/>
    </div>
    if @bill.cost is some(cost) {
      <p class="price"><strong>{naira(cost)}</strong>" at {naira(@bill.price)} a word"</p>
    }
    if @bill.is_paid() {
      <p>"The station has your payment. Thank you!"</p>
      if @bill.to_pay() < 0 { <p class="muted hint">"Any refund is up to the station."</p> }
    } else if not is_canceled {
      <HowToPay text={how_to_pay}/>
      <p class="muted hint">"Quote your phone number, {order.phone}, when you pay."</p>
    }
  </div>
}

// How far the cost has moved since it was ticked.
view Difference(bill: Bill) {
  if bill.paid is not none and not bill.is_settled() {
    <span class="badge warning">
      "{naira(bill.to_pay().abs())} {if bill.to_pay() > 0 { "to pay" } else { "overpaid" }}"
    </span>
  }
}

pub view HowToPay(text: Text) {
  <p class="instructions">
    if text.is_blank() { "Ask the station how to pay." } else { {text} }
  </p>
}

// The box shows the value that's being saved until the server replies. It's empty again once the
// cost differs from what was paid, so that ticking it settles that.
pub view PaidBox(id: Text, celebrant: Text, bill: Bill) {
  live shown = Server.payments.set_paid.pending_for(id)?.is_paid else bill.is_settled()

  <div class="row bill">
    if bill.cost is some(cost) { <span class="price">{naira(cost)}</span> }
    <Difference bill={bill}/>
    <label class="paid">
      <input
        type="checkbox"
        aria-label="Paid for {celebrant}"
        checked={@shown}
        on.change={Server.payments.set_paid(id, checked, bill.cost else 0)}
      />
      "Paid"
    </label>
  </div>
}

pub view InstructionsEditor(text: Instructions, on.close) {
  var draft = Draft.of(text)

  <dialog.Dialog aria-label="How listeners pay" on.close={on.close()}>
    <h2>"How listeners pay"</h2>
    <form
      edits={edit @draft}
      key={1}
      on.submit={
        await Server.payments.set_how_to_pay(form)
        on.close()
      }
    >
      <div>
        <label>
          "Where and how to pay"
          <textarea placeholder="By transfer, or at the front desk." value={edit @draft}></textarea>
        </label>
      </div>
      <footer>
        <button type="button" on.click={on.close()}>"Cancel"</button>
        <button class="primary">"Save"</button>
      </footer>
    </form>
  </dialog.Dialog>
}
