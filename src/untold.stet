// Works out which events a sponsor hasn't been told of. The story, the list and the hold on
// renewals all go by this.
//
// An event is a sponsor's news in one of two ways. Usually a sponsorship *covers* it. Otherwise
// it's a loss that came back when a letter was undone, as bounces.stet decides, and is theirs *only
// by a bounce*. One of those that's still untold is *waivable*, since an admin can let them off it.
import time
import ./book { Sponsorship }
import ./dates
import ./log { Event, Stamp }
import ./state { State }

// Nothing from longer than this before a sponsorship's start is news.
const look_back_days = 90

// Which events at a sponsorship's nest are news for its sponsor, as NOTES.md words it. The claims
// go by this, so it shares no function or constant with `covers`.
pub spec fn is_within(sponsorship: Sponsorship, event: Event) -> Bool {
  (day, first_day) = (event.report.date.day_number(), sponsorship.term.starts.day_number())
  was_entered_after_signing_up = event.entered.at > sponsorship.entered_at
  counts_early = event.report.kind.is_loss or was_entered_after_signing_up
  has_begun = day >= first_day - (if counts_early { 90 } else { 0 })
  match sponsorship.status {
    :running | :asked(_) => has_begun
    :ended(at) => has_begun and dates.has_come_somewhere(event.report.date, at)
  }
}

// A loss from shortly before the start counts. So does any other event from then that was entered
// after they signed up, since they chose the nest not knowing of it.
fn covers(sponsorship: Sponsorship, event: Event) -> Bool {
  claim result == is_within(sponsorship, event)

  // What happens while they're a sponsor always counts, however late it's entered, and even if
  // their payment has run out.
  claim if sponsorship.term.starts <= event.report.date and sponsorship.status is not :ended(_) {
    result
  }

  // Sponsors never see the log, so when a loss was typed in says nothing about whether they know.
  claim if event.report.kind.is_loss {
    every entered: Stamp { is_within(sponsorship, Event { ..event, entered }) == result }
  }

  // Nobody is sent other old news that was already in the log when they chose the nest. An entry
  // that corrects it is a new one, so they may be sent that.
  claim if not event.report.kind.is_loss
      and event.report.date < sponsorship.term.starts
      and event.entered.at <= sponsorship.entered_at {
    not result
  }

  (date, starts) = (event.report.date, sponsorship.term.starts)
  if sponsorship.status is :ended(at) and date > dates.latest_on_earth(at) { return false }
  if starts <= date { return true }
  if time.days_between(date, starts) > look_back_days { return false }
  event.report.kind.is_loss or event.entered.at > sponsorship.entered_at
}

pub spec fn is_covered(db: State, sponsor_id: Text, event_id: Text) -> Bool {
  db.events.row(event_id) is some(event)
    and db.sponsorships.row((sponsor_id, event.nest_id)) is some(sponsorship)
    and is_within(sponsorship, event)
}

// Whether this sponsor has a sponsorship that covers the event.
pub fn has_cover(db: State, sponsor_id: Text, event: Event) -> Bool {
  db.sponsorships.get((sponsor_id, event.nest_id)) is some(it) and covers(it, event)
}

// A loss from a letter that was undone is their news, whatever has happened to the sponsorship. So
// is a loss that corrects it.
pub spec fn is_theirs(db: State, sponsor_id: Text, event_id: Text) -> Bool {
  is_covered(db, sponsor_id, event_id)
    or (loss_id_of(db, event_id) is some(loss_id)
      and db.bounced.row((sponsor_id, loss_id)) is not none)
}

pub fn loss_id_of(db: State, event_id: Text) -> Text? {
  // Both the code and its claims go by this, so nothing else would notice a slip in it.
  claim if db.events.row(event_id) is some(event) and event.report.kind.is_loss {
    result == (event.first_id else event_id)
  } else {
    result is none
  }

  db.events.get(event_id)?.loss_id(event_id)
}

// Whether `id` isn't withdrawn, and is about the same loss as `event_id`.
pub spec fn is_standing_entry_for(db: State, id: Text, event_id: Text) -> Bool {
  is_standing_loss(db, id) and loss_id_of(db, id) == loss_id_of(db, event_id)
}

// The ids of a loss's entries that aren't withdrawn, of which there's at most one.
pub fn standing_entries(db: State, loss_id: Text) -> List<Text> {
  claim every id: Text {
    result.has(id) == (is_standing_loss(db, id) and loss_id_of(db, id) == loss_id)
  }

  db.events
    .all_with_key(it => it.loss, loss_id)
    .keys()
    .filter(id => db.events.get(id)?.withdrawal is none)
}

pub spec fn is_untold(db: State, sponsor_id: Text, event_id: Text) -> Bool {
  db.events.row(event_id) is some(event)
    and event.withdrawal is none
    and is_theirs(db, sponsor_id, event_id)
    and db.told.row((sponsor_id, event_id)) is none
}

// Whether one event is untold, without listing the rest.
pub fn includes(db: State, sponsor_id: Text, event_id: Text) -> Bool {
  claim result == is_untold(db, sponsor_id, event_id)

  event = db.events.get(event_id) else return false
  if event.withdrawal is not none or db.told.has((sponsor_id, event_id)) { return false }
  has_cover(db, sponsor_id, event)
    or (event.loss_id(event_id) is some(loss_id) and db.bounced.has((sponsor_id, loss_id)))
}

// The ids of all a sponsor's untold events.
pub fn event_ids(db: State, sponsor_id: Text) -> List<Text> {
  claim every id: Text { result.has(id) == is_untold(db, sponsor_id, id) }
  claim result.all_distinct(id => id)

  covered_ids(db, sponsor_id) + waivable_ids(db, sponsor_id)
}

fn covered_ids(db: State, sponsor_id: Text) -> List<Text> {
  claim every id: Text {
    result.has(id) == (is_untold(db, sponsor_id, id) and is_covered(db, sponsor_id, id))
  }

  claim result.all_distinct(id => id)

  keys = db.sponsorships.all().under(sponsor_id).keys()
  var ids = List<Text>()
  for done, key in keys {
    invariant ids.all_distinct(id => id)
    invariant every id: Text {
      ids.has(id)
        == (is_untold(db, sponsor_id, id)
          and is_covered(db, sponsor_id, id)
          and db.events.row(id) is some(event)
          and keys[..done].has((sponsor_id, event.nest_id)))
    }

    ids.append(covered_ids_at(db, sponsor_id, key.1))
  }

  ids
}

fn covered_ids_at(db: State, sponsor_id: Text, nest_id: Text) -> List<Text> {
  claim result.all_distinct(id => id)
  claim every id: Text {
    result.has(id)
      == (is_untold(db, sponsor_id, id)
        and is_covered(db, sponsor_id, id)
        and db.events.row(id)?.nest_id == nest_id)
  }

  sponsorship = db.sponsorships.get((sponsor_id, nest_id)) else return []
  db.events.all_with_key(it => it.nest, nest_id).keys().filter(id => {
    not db.told.has((sponsor_id, id))
      and db.events.get(id) is some(event)
      and event.withdrawal is none
      and covers(sponsorship, event)
  })
}

// Those of `bounced_only_ids` that are still untold.
pub fn waivable_ids(db: State, sponsor_id: Text) -> List<Text> {
  claim every id: Text {
    result.has(id) == (is_untold(db, sponsor_id, id) and not is_covered(db, sponsor_id, id))
  }

  claim result.all_distinct(id => id)

  bounced_only_ids(db, sponsor_id).filter(id => {
    not db.told.has((sponsor_id, id)) and db.events.get(id)?.withdrawal is none
  })
}

// The losses that are theirs only by a bounce, even if they've since been told or withdrawn.
pub fn bounced_only_ids(db: State, sponsor_id: Text) -> List<Text> {
  claim every id: Text {
    result.has(id) == (is_theirs(db, sponsor_id, id) and not is_covered(db, sponsor_id, id))
  }

  claim result.all_distinct(id => id)

  keys = db.bounced.all().under(sponsor_id).keys()
  var ids = List<Text>()
  for done, key in keys {
    invariant ids.all_distinct(id => id)
    invariant every id: Text {
      ids.has(id)
        == (loss_id_of(db, id) is some(loss_id) and keys[..done].has((sponsor_id, loss_id)))
    }

    ids.append(db.events.all_with_key(it => it.loss, key.1).keys())
  }

  ids.filter(id => db.events.get(id) is some(event) and not has_cover(db, sponsor_id, event))
}

pub spec fn is_standing_loss(db: State, event_id: Text) -> Bool {
  db.events.row(event_id) is some(event) and event.report.kind.is_loss and event.withdrawal is none
}

pub spec fn is_untold_loss(db: State, sponsor_id: Text, event_id: Text) -> Bool {
  is_untold(db, sponsor_id, event_id) and is_standing_loss(db, event_id)
}

pub fn has_loss(db: State, sponsor_id: Text) -> Bool {
  claim result == (any id: Text { is_untold_loss(db, sponsor_id, id) })

  event_ids(db, sponsor_id)
    .any(id => db.events.get(id) is some(event) and event.report.kind.is_loss)
}

pub fn losses_at(db: State, sponsor_id: Text, nest_id: Text) -> List<Text> {
  claim every id: Text {
    result.has(id) == (is_untold_loss(db, sponsor_id, id) and db.events.row(id)?.nest_id == nest_id)
  }

  (covered_ids_at(db, sponsor_id, nest_id) + waivable_ids(db, sponsor_id)).filter(id => {
    db.events.get(id) is some(event) and event.nest_id == nest_id and event.report.kind.is_loss
  })
}

// Whether this sponsorship covers an untold loss that it wouldn't if it were changed.
pub fn would_hide_loss(db: State, sponsor_id: Text, nest_id: Text, changed: Sponsorship) -> Bool {
  claim result == (any id: Text {
    is_untold_loss(db, sponsor_id, id)
      and is_covered(db, sponsor_id, id)
      and db.events.row(id) is some(event)
      and event.nest_id == nest_id
      and not is_within(changed, event)
  })

  covered_ids_at(db, sponsor_id, nest_id).any(id => {
    db.events.get(id) is some(event) and event.report.kind.is_loss and not covers(changed, event)
  })
}
