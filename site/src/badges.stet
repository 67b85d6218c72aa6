// The words and colors for how far a greeting, or some wording, has got.
import ../../src/placement { Review, Stage }

pub view StageBadge(stage: Stage) {
  match stage {
    :waiting => <span class="badge warning">"Not approved yet"</span>
    :approved => <span class="badge success">"Ready for air"</span>
    :read(_) => <span class="badge primary">"Read on air"</span>
    :missed => <span class="badge danger">"Not read"</span>
    :canceled => <span class="badge">"Canceled"</span>
  }
}

pub view ReviewBadge(review: Review) {
  match review {
    :waiting => <span class="badge warning">"Waiting for approval"</span>
    :edit_waiting => <span class="badge warning">"Edit waiting for approval"</span>
    :sent_back(_) => <span class="badge danger">"Sent back"</span>
    :approved => <span class="badge success">"In the script"</span>
    :left_out => <span class="badge">"Not used"</span>
    :shared => <span class="badge">"Shared with another order"</span>
  }
}
