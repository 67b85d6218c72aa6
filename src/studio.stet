// What producers see of the segments.
import server/backend { Now, Staff }
import ../share/lagos
import ./access { Listing }
import ./approvals { Submission }
import ./segment { Segment }
import ./state { State }

pub data Overview { listing: Listing, seconds_left: Int, scripts: Int, read: Int, to_review: Int }

// `next` is the cursor for the following page, if there is one.
pub data OverviewPage { segments: List<Overview>, next: Text? }

fn overview(db: State, staff: Staff, id: Str, segment: Segment) -> Overview {
  Overview {
    listing: Listing(id, segment),
    seconds_left: segment.seconds_left(),
    scripts: segment.scripts.size,
    read: segment.scripts.count(script => script.read_at is not none),
    to_review: access.placements_in(db, staff, id).count(placement => {
      not Submission.of(db, staff, placement).waiting(placement).is_empty()
    }),
  }
}

// Today's segments stay here after they've started, since that's when they're read.
export query from_today(staff: Staff, db: State, now: Now) -> List<Overview> {
  rows = db.segments.all_by(it => it.start).from(lagos.start_of_day(now)).to_list()
  rows.map(((id, segment)) => overview(db, staff, id, segment))
}

// The latest come first.
export query earlier(staff: Staff, db: State, now: Now, cursor: Text) -> OverviewPage {
  past = db.segments.all_by(it => it.start).before(lagos.start_of_day(now)).reversed()
  page = past.page(cursor, 30, (id, segment) => overview(db, staff, id, segment))
  OverviewPage { segments: page.items, next: page.next }
}
