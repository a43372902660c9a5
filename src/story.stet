// Prepares what a sponsor has yet to hear.
import server/backend { User }
import ../share/news { News }
import ./access
import ./log { Event }
import ./state { State }
import ./untold

// Their untold events, and corrections to what they've been told, in the order that things
// happened.
pub fn for_sponsor(db: State, user: User, sponsor_id: Text) -> List<News> {
  claim if succeeds {
    every i in 1..result.size { result[i - 1].report.date <= result[i].report.date }
  }

  claim if succeeds {
    every id: Text {
      if untold.is_untold(db, sponsor_id, id) {
        any item in result { item.id == id }
      }
    }
  }

  access.permit(user, :keep_book)

  // The sort is stable, so a correction comes before the entry that replaces it on the same day.
  var story = corrections(db, sponsor_id)
  story.append(untold.event_ids(db, sponsor_id).map(id => news_of(db, id)))
  story.sort_by(item => item.report.order())
  story
}

// Events that were withdrawn before they were marked as told. They're no longer news, but someone
// may have written about one just before it was withdrawn.
pub fn withdrawn(db: State, user: User, sponsor_id: Str) -> List<News> {
  events_at_their_nests(db, user, sponsor_id)
    .filter(((id, event)) => event.withdrawal is not none and not db.told.has((sponsor_id, id)))
    .filter(
      ((_, event)) => untold.covers(access.sponsorship(db, user, sponsor_id, event.nest_id), event)
    )
    .map(((id, _)) => news_of(db, id))
}

// This goes by what they were told, since the nest may no longer be theirs.
fn corrections(db: State, sponsor_id: Text) -> List<News> {
  db.told.all().under(sponsor_id).keys().filter_map(((_, id)) => {
    withdrawal = try db.events.get(id)?.withdrawal
    if db.told.has((sponsor_id, withdrawal.id)) { return none }
    some(News { ..news_of(db, id), id: withdrawal.id, correction: withdrawal.reason })
  })
}

fn events_at_their_nests(db: State, user: User, sponsor_id: Str) -> List<(Text, Event)> {
  access.sponsorships_of(db, user, sponsor_id)
    .flat_map(((nest_id, _)) => access.events_at(db, user, nest_id))
}

fn news_of(db: State, id: Str) -> News {
  event = db.events.get(id) else panic("an event is never deleted")
  nest = db.nests.get(event.nest_id) else panic("a nest is never deleted")
  News { id, nest_code: nest.details.code, report: event.report }
}
