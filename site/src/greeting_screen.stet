// One greeting, as its host or a relative sees it.
import calls
import router
import widgets/dialog
import ../../share/money { Price }
import ../../src/placement { Review }
import ../../src/greetings { Celebration }
import ../../src/lines
import ../../src/payments
import ./author { Author, Host }
import ./badges { ReviewBadge }
import ./booking_views { BookingEditor }
import ./celebration_view { CelebrationHeader, ScriptCard }
import ./family_cards { CodeCard, FamilyCard }
import ./layout { Shell }
import ./payment_views { PaymentCard }
import ./rebooking_menu { RebookingMenu }
import ./script_view { LineText, ScriptText }
import ./warnings { IntroductionWarning, LineWarning }
import ./wording_editors { IntroductionEditor, LineEditor }

view GreetingScreen(id: Text) at "/greetings/{id}" in Shell {
  live details = await Server.greetings.one(id)
  live how_to_pay = await Server.payments.how_to_pay()
  live celebration = @details.celebration
  live author = Author.of(@details)
  live is_canceled = @celebration.stage is :canceled

  <title>{@celebration.introduction.celebrant}</title>
  <CelebrationHeader celebration={@celebration}>
    if @details.order is not none
        and not @details.is_finished
        and @celebration.listing is some(listing) {
      <RebookingMenu
        id={id}
        celebrant={@celebration.introduction.celebrant}
        segment_id={listing.id}
      />
    }
  </CelebrationHeader>
  if @celebration.why_closed is some(reason) { <p class="alert">{reason}</p> }
  <div class="two-up greeting">
    <div class="stack">
      <ScriptCard celebration={@celebration}>
        if @details.order is some(order) {
          <ChangeBooking celebration={@celebration} price={order.bill.price}/>
        }
      </ScriptCard>
      if @author is some(:host(host)) {
        <IntroductionCard celebration={@celebration} host={host}/>
      }
      if @author is some(author) {
        <OwnLineCard
          celebration={@celebration}
          author={author}
          may_remove={author is :relative(_) and not @details.is_finished}
        />
      }
    </div>
    <div class="stack">
      if @celebration.why_closed is none and @details.order is some(order) {
        <CodeCard celebration={@celebration} code={order.code}/>
      }
      <FamilyCard family={@details.family}/>
      if @details.order is some(order)
          and (not @is_canceled or order.bill.cost is not none or order.bill.is_paid()) {
        <PaymentCard order={order} how_to_pay={@how_to_pay} is_canceled={@is_canceled}/>
      }
    </div>
  </div>
}

view ChangeBooking(celebration: Celebration, price: Price) {
  var is_editing = false

  if celebration.why_closed is none {
    <button class="small end" on.click={@is_editing = true}>"Change the booking"</button>
  }
  if @is_editing
      and celebration.allowance is some(allowance)
      and celebration.listing is some(listing) {
    <BookingEditor
      id={celebration.id}
      allowance={allowance}
      price={price}
      listing={listing}
      on.close={@is_editing = false}
    />
  }
}

view IntroductionCard(celebration: Celebration, host: Host) {
  var is_editing = false
  live review = host.order.review

  <Wording id="introduction" title="Your introduction" review={@review}>
    if @is_editing {
      <IntroductionEditor celebration={celebration} host={host} on.close={@is_editing = false}/>
    } else {
      <ScriptText introduction={celebration.introduction} lines={[]}/>
      if needs_approval(@review) {
        <IntroductionWarning
          celebration={celebration}
          host={host}
          introduction={celebration.introduction}
          is_saved={true}
        />
      }
      <div class="row buttons">
        if celebration.why_closed is none {
          <button class="small" on.click={@is_editing = true}>
            if @review is :shared { "Change your phone number" } else { "Edit the introduction" }
          </button>
        }
      </div>
    }
  </Wording>
}

view OwnLineCard(celebration: Celebration, author: Author, may_remove: Bool) {
  var is_editing = false
  live own = author.own_line()
  live decision = calls.deciding_on(@own.line)

  fn remove() {
    detail = "It will leave the script at once, and you'll need the code to add another."
    if await dialog.confirm(
      "Remove your line?",
      detail: detail,
      accept: "Remove it",
      is_destructive: true,
    ) {
      await Server.lines.remove(celebration.id, @decision.seen)
      router.replace("/greetings")
    }
  }

  <Wording id="own-line" title="Your line" review={@own.review}>
    if @is_editing {
      <LineEditor celebration={celebration} author={author} on.close={@is_editing = false}/>
    } else {
      <div class="script"><LineText line={@own.line}/></div>
      if needs_approval(@own.review) {
        <LineWarning celebration={celebration} author={author} line={@own.line} is_saved={true}/>
      }
      <div class="row buttons">
        if celebration.why_closed is none {
          <button class="small" on.click={@is_editing = true}>"Edit your line"</button>
        }
        if may_remove {
          <button class="small ghost" on.click={await remove()}>"Remove your line"</button>
        }
      </div>
    }
  </Wording>
}

fn needs_approval(review: Review) -> Bool { review is :waiting | :edit_waiting | :sent_back(_) }

// Something that the user wrote, and what the producer has made of it.
view Wording(title: Str, review: Review, children: view(), ...div) {
  <div class="card stack" ...>
    <div class="row"><h2 class="eyebrow">{title}</h2><ReviewBadge review={review}/></div>
    match review {
      :sent_back(note) => <p class="alert danger">"The producer says: {note}"</p>
      :edit_waiting => <p class="muted hint">"The script keeps its earlier wording meanwhile."</p>
      :shared => <p class="muted hint">
        "Someone else ordered for this celebration too, so one introduction is read for you both. If that's a mistake, ask the station to separate them."
      </p>
      :waiting | :approved | :left_out => {}
    }
    children()
  </div>
}
