// What producers see of the segments.
import server/backend { Now, Staff }
import ../share/lagos
import ./access { Listing }
import ./segment { Segment }
import ./state { State }

pub data Overview { listing: Listing, scripts: Int, read: Int }

// `next` is the cursor for the following page, if there is one.
pub data OverviewPage { segments: List<Overview>, next: Text? }

fn overview(id: Str, segment: Segment) -> Overview {
  Overview {
    listing: Listing(id, segment),
    scripts: segment.scripts.size,
    read: segment.scripts.count(script => script.read_at is not none),
  }
}

// Today's segments stay here after they've started, since that's when they're read.
export query from_today(_: Staff, db: State, now: Now) -> List<Overview> {
  db.segments
    .all_by(it => it.start)
    .from(lagos.start_of_day(now))
    .map(row => overview(row.key(), row.value()))
}

// The latest come first.
export query earlier(_: Staff, db: State, now: Now, cursor: Text) -> OverviewPage {
  past = db.segments.all_by(it => it.start).before(lagos.start_of_day(now)).reversed()
  page = past.page(cursor, 30, (id, segment) => overview(id, segment))
  OverviewPage { segments: page.items, next: page.next }
}
