// Prepares what a sponsor has yet to hear.
import server/backend { User }
import ../share/events { Note, Report }
import ../share/news { News }
import ../share/roles { Role }
import ./access
import ./book { history_letter_in }
import ./corrections
import ./invariants
import ./state { State }
import ./untold
import ./versions { Version }

// What a sponsor's page offers to tick.
pub data Story {
  untold: List<News>,
  withdrawn: List<News>,
  corrected: List<Text>,  // The ids of the withdrawn entries whose corrections they've already had.
  waivable: List<Text>,  // The ids of the untold losses that none of their sponsorships covers.
  versions: Map<Text, Version>,  // How each item reads, unless it's an entry that was never fixed.
}

export query to_tick(user: User, db: State, sponsor_id: Text) -> Story {
  claim if succeeds { result.untold == for_sponsor(db, user, sponsor_id) }

  (taken_back, news) = (withdrawn(db, user, sponsor_id), for_sponsor(db, user, sponsor_id))
  corrected = taken_back.map(item => item.id).filter(id => has_had_correction(db, sponsor_id, id))
  waivable = untold.waivable_ids(db, sponsor_id)
  current = versions.current(db, news + taken_back)
  Story { untold: news, withdrawn: taken_back, corrected, waivable, versions: current }
}

// What a sponsor has to hear about one event: the event itself, a correction to it, or nothing.
pub spec fn owed_about(db: State, sponsor_id: Text, event_id: Text) -> News? {
  item = try as_logged(db, event_id)
  if untold.is_untold(db, sponsor_id, event_id) { return item }
  withdrawal = try db.events.row(event_id)?.withdrawal
  if not is_misinformed(db, sponsor_id, event_id) { return none }
  report = Report { ..item.report, note: try note_as_told(db, sponsor_id, event_id) }
  last = corrections.latest(db, withdrawal)
  is_in_story = last.replacement_id is some(id) and untold.is_untold(db, sponsor_id, id)
  ending = if is_in_story { none } else { corrections.loss_in_place(db, last) }
  News { ..item, id: withdrawal.id, report, correction: last.reason, ending }
}

// A note that has been fixed may have had other words in the letter that told them of it.
spec fn note_as_told(db: State, sponsor_id: Text, event_id: Text) -> Note? {
  event = try db.events.row(event_id)
  if event.fixes.is_empty() { return event.report.note }
  letter_id = try db.told.row((sponsor_id, event_id))
  letter = try history_letter_in(db.history.row((sponsor_id, letter_id)))
  letter.covered.first_where(item => item.id == event_id)?.report.note
}

pub spec fn as_logged(db: State, id: Text) -> News? {
  event = try db.events.row(id)
  nest = try db.nests.row(event.nest_id)
  News { id, nest_code: nest.details.code, report: event.report }
}

// They were told of an event, and haven't been told that it was withdrawn.
pub spec fn is_misinformed(db: State, sponsor_id: Text, event_id: Text) -> Bool {
  db.events.row(event_id)?.withdrawal is some(withdrawal)
    and db.told.row((sponsor_id, event_id)) is not none
    and db.told.row((sponsor_id, withdrawal.id)) is none
}

// Their untold events, and corrections to what they've been told, in the order that things
// happened.
pub fn for_sponsor(db: State, user: User, sponsor_id: Text) -> List<News> {
  claim succeeds == (user.role > Role.field.rank)
  claim if succeeds {
    every i in 1..result.size { result[i - 1].report.date <= result[i].report.date }
  }

  // Nothing that they're owed is left out, so whoever was told of a wrong entry has its correction.
  claim if succeeds {
    every id: Text {
      if untold.is_untold(db, sponsor_id, id) or is_misinformed(db, sponsor_id, id) {
        owed_about(db, sponsor_id, id) is some(item) and result.has(item)
      }
    }
  }

  // Each item is one that they're owed, with that event's own nest, date and words. A correction
  // has the words that they were told.
  claim if succeeds {
    every item in result {
      any id: Text { owed_about(db, sponsor_id, id) == item }
    }
  }

  // Nobody is told anything twice.
  claim if succeeds {
    every item in result { db.told.row((sponsor_id, item.id)) is none }
  }

  claim if succeeds and invariants.news_ids_are_unique(db) { result.all_distinct(item => item.id) }

  access.permit(user, :keep_book)

  ids = ids_to_correct(db, sponsor_id) + untold.event_ids(db, sponsor_id)
  prove ids.all_distinct(id => id)
  var story = ids.map(id => latest_on(db, user, sponsor_id, id))
  prove every i in 0..ids.size { owed_about(db, sponsor_id, ids[i]) == story[i] }
  prove if invariants.news_ids_are_unique(db) { story.all_distinct(item => item.id) }

  // The sort is stable, so a correction comes before any entry of the same day and kind.
  story.sort_by(item => item.report.order())
  story
}

// Events that were withdrawn before they were marked as told. They're no longer news, but someone
// may have written about one just before it was withdrawn.
pub fn withdrawn(db: State, user: User, sponsor_id: Text) -> List<News> {
  claim succeeds == (user.role > Role.field.rank)
  claim if succeeds {
    every item in result { is_withdrawn_news(db, sponsor_id, item) }
  }

  covered = ids_at_their_nests(db, user, sponsor_id)
    .filter(id => db.events.get(id) is some(event) and untold.has_cover(db, sponsor_id, event))

  (covered + untold.bounced_only_ids(db, sponsor_id))
    .filter(id => db.events.get(id)?.withdrawal is not none and not db.told.has((sponsor_id, id)))
    .map(id => news_of(db, id))
}

spec fn is_withdrawn_news(db: State, sponsor_id: Text, item: News) -> Bool {
  as_logged(db, item.id) == item
    and db.events.row(item.id)?.withdrawal is not none
    and untold.is_theirs(db, sponsor_id, item.id)
}

pub spec fn can_be_ticked(db: State, sponsor_id: Text, item: News) -> Bool {
  is_withdrawn_news(db, sponsor_id, item)
    or (any id: Text { owed_about(db, sponsor_id, id) == item })
}

// This goes by what they were told, since the nest may no longer be theirs.
fn ids_to_correct(db: State, sponsor_id: Text) -> List<Text> {
  claim every id: Text { result.has(id) == is_misinformed(db, sponsor_id, id) }
  claim result.all_distinct(id => id)

  keys = db.told.all().under(sponsor_id).keys()
  told = keys.map(key => key.1)
  prove every id: Text { told.has(id) == keys.has((sponsor_id, id)) }
  prove told.all_distinct(id => id)
  told.filter(
    id => db.events.get(id)?.withdrawal is some(it) and not db.told.has((sponsor_id, it.id))
  )
}

fn has_had_correction(db: State, sponsor_id: Str, event_id: Str) -> Bool {
  db.events.get(event_id)?.withdrawal is some(it) and db.told.has((sponsor_id, it.id))
}

// The event, or if it has been withdrawn, the correction to it.
fn latest_on(db: State, user: User, sponsor_id: Text, id: Text) -> News {
  claim succeeds or user.role <= Role.field.rank
  claim if succeeds { result.id == (db.events.row(id)?.withdrawal?.id else id) }
  claim if succeeds
      and (untold.is_untold(db, sponsor_id, id) or is_misinformed(db, sponsor_id, id)) {
    owed_about(db, sponsor_id, id) == result
  }

  item = news_of(db, id)
  withdrawal = db.events.get(id)?.withdrawal else return item
  report = Report { ..item.report, note: note_told(db, user, sponsor_id, id) }
  last = corrections.latest(db, withdrawal)
  is_in_story = last.replacement_id is some(it) and untold.includes(db, sponsor_id, it)
  ending = if is_in_story { none } else { corrections.loss_in_place(db, last) }
  News { ..item, id: withdrawal.id, report, correction: last.reason, ending }
}

// A letter can be long, so it's only read for a note that has been fixed.
fn note_told(db: State, user: User, sponsor_id: Text, id: Text) -> Note {
  claim succeeds or user.role <= Role.field.rank
  claim if succeeds { note_as_told(db, sponsor_id, id) == result }

  event = db.events.get(id) else panic("an event is never deleted")
  if event.fixes.is_empty() { return event.report.note }
  letter_id = db.told.get((sponsor_id, id)) else panic("only what was told is corrected")
  line = db.history.get((sponsor_id, letter_id)) else panic("what's told has a letter")
  :letter(letter) = access.unlock(user, line).act else panic("what's told has a letter")
  letter.covered.first_where(item => item.id == id)?.report.note
    else panic("that letter covered it")
}

fn ids_at_their_nests(db: State, user: User, sponsor_id: Str) -> List<Text> {
  access.sponsorships_of(db, user, sponsor_id)
    .flat_map(((nest_id, _)) => db.events.all_with_key(it => it.nest, nest_id).keys())
}

pub fn news_of(db: State, id: Text) -> News {
  claim as_logged(db, id) == result

  event = db.events.get(id) else panic("an event is never deleted")
  nest = db.nests.get(event.nest_id) else panic("a nest is never deleted")
  News { id, nest_code: nest.details.code, report: event.report }
}
