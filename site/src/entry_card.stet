// One greeting on the producer's desk, with each piece of its wording.
import calls { Seen }
import extra/diff_view
import extra/prose_diff
import widgets/menus
import ../../src/approvals { Submission }
import ../../src/desk { Desk, Effect, Entry, Item }
import ../../src/joins
import ./badges { ReviewBadge }
import ./booking_views { BookingEditor, WordsBooked }
import ./joining { JoinDialog, JoinSuggestion, SharedWith, followers_of, join_choices }
import ./meter { seconds, words }
import ./payment_views { PaidBox }
import ./rebooking_menu { RebookingMenu }
import ./script_view { Pronunciation }
import ./send_back_dialog { SendBackDialog }
import ./wording_fields { OccasionIcon }

pub view EntryCard(entry: Entry, desk: Desk) {
  live occasion = entry.introduction.occasion
  live decision = calls.deciding_on(entry.submission)
  live followers = followers_of(desk, entry)
  var is_joining = false
  var is_changing_words = false

  <article class="card entry" aria-label={entry.introduction.celebrant}>
    <div class="row">
      <span class="emblem {@occasion.name}"><OccasionIcon occasion={@occasion}/></span>
      <div class="grows">
        <h3>{entry.introduction.celebrant}</h3>
        <p class="muted hint">"{@occasion.label} · {entry.host}, {entry.phone}"</p>
      </div>
      <PaidBox id={entry.id} celebrant={entry.introduction.celebrant} bill={entry.bill}/>
      if not entry.is_read {
        <RebookingMenu
          id={entry.id}
          celebrant={entry.introduction.celebrant}
          segment_id={desk.listing.id}
        >
          if entry.is_joined {
            <menus.MenuItem on.click={await Server.joins.separate(@decision.seen)}>
              "Separate from that script"
            </menus.MenuItem>
          } else if not join_choices(desk, entry).is_empty() {
            <menus.MenuItem on.click={@is_joining = true}>"Join to another script…"</menus.MenuItem>
          }
          if entry.allowance is not none {
            <menus.MenuItem on.click={@is_changing_words = true}>
              "Change the booking…"
            </menus.MenuItem>
          }
        </RebookingMenu>
      }
    </div>
    if entry.allowance is some(allowance) {
      <WordsBooked allowance={allowance}/>
      if @is_changing_words {
        <BookingEditor
          id={entry.id}
          allowance={allowance}
          price={entry.bill.price}
          listing={desk.listing}
          on.close={@is_changing_words = false}
        />
      }
    }
    if not entry.is_joined {
      <JoinSuggestion desk={desk} entry={entry} seen={@decision.seen}/>
    }
    if @is_joining {
      <JoinDialog desk={desk} entry={entry} seen={@decision.seen} on.close={@is_joining = false}/>
    }
    <ul class="pieces">
      for item in entry.items {
        <PieceRow item={item} entry={entry} followers={@followers} seen={@decision.seen}/>
      }
    </ul>
    if entry.all_waiting is some(offer) and offer.pieces > 1 {
      <div class="row buttons">
        <Cost effect={offer.effect}/>
        <button
          class="primary"
          aria-label="Approve all for {entry.introduction.celebrant}"
          disabled={offer.effect.excess is not none}
          on.click={await Server.approvals.approve_all(@decision.seen)}
        >
          if offer.pieces == 2 { "Approve both" } else { "Approve all {offer.pieces}" }
        </button>
      </div>
    }
  </article>
}

view PieceRow(item: Item, entry: Entry, followers: List<Entry>, seen: Seen<Submission>) {
  live review = item.piece.review
  live is_line = item.piece.wording is :line(_, _)
  live title = if @is_line { "{item.author}'s line" } else { "the introduction" }
  live name = "{@title} for {entry.introduction.celebrant}"
  var is_sending_back = false

  <li class.settled={@review is :approved | :shared | :left_out}>
    <div class="row buttons">
      <h4 class="eyebrow">{@title}</h4>
      <ReviewBadge review={@review}/>
    </div>
    <PieceText item={item}/>
    if not @is_line { <SharedWith followers={followers}/> }
    if @review is :sent_back(note) { <p class="muted hint">"Your note: {note}"</p> }
    if not entry.is_read and @review is not :shared {
      <div class="row buttons actions">
        // A line has no script to go in until the introduction is approved.
        if @review is not :approved and (entry.has_script or not @is_line) {
          <Cost effect={item.effect}/>
          <button
            class="small"
            aria-label="Approve {@name}"
            disabled={item.effect.excess is not none}
            on.click={await Server.approvals.approve(seen, item.position)}
          >
            "Approve"
          </button>
        }
        if @review is not :sent_back(_) or item.in_script is not none {
          <button
            class="small ghost"
            aria-label="Send back {@name}"
            on.click={@is_sending_back = true}
          >
            "Send back"
          </button>
        }
      </div>
    }
    if @is_sending_back {
      <SendBackDialog
        item={item}
        followers={followers}
        seen={seen}
        on.close={@is_sending_back = false}
      />
    }
  </li>
}

// Wording that would replace some in the script is shown as its changes to that.
view PieceText(item: Item) {
  <div class="script">
    if item.piece.review is :waiting | :edit_waiting
        and item.in_script is some(earlier)
        and earlier != item.text {
      <diff_view.Prose
        before={prose_diff.from_text(earlier)}
        after={prose_diff.from_text(item.text)}
        whole_text={true}
      />
    } else {
      <p>{item.text}</p>
    }
    if item.piece.wording is :introduction(introduction) {
      <Pronunciation introduction={introduction}/>
    }
  </div>
}

view Cost(effect: Effect) {
  live added = effect.added_seconds

  <span class="cost timing" class.danger={effect.excess is not none}>
    "{if @added < 0 { "Saves" } else { "Adds" }} {seconds(@added.abs())}"
    match effect.excess {
      some(:words(over)) => ", {words(over)} over the booking"
      some(:seconds(over)) => ", {over} too many"
      none => {}
    }
  </span>
}
