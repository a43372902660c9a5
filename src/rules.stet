// What each rule in `State.rules` tests or has to prove. Each compares the state before a change
// with the state after it.
import server/private_rows { Reader }
import ../share/events { Report }
import ./book { Letter, Mailed, Record, record_in }
import ./dates
import ./log { Event }
import ./state { State }
import ./untold

pub fn log_is_unchanged(before: State, after: State) -> Bool {
  after.nests.all_changes(before.nests, (_, _, _) => false)
    and after.events.all_changes(before.events, (_, _, _) => false)
}

pub fn book_is_unchanged(before: State, after: State) -> Bool {
  after.sponsors.all_changes(before.sponsors, (_, _, _) => false)
    and after.sponsorships.all_changes(before.sponsorships, (_, _, _) => false)
    and after.history.all_changes(before.history, (_, _, _) => false)
    and after.told.all_changes(before.told, (_, _, _) => false)
    and after.bounced.all_changes(before.bounced, (_, _, _) => false)
    and after.mailings.all_changes(before.mailings, (_, _, _) => false)
    and after.mailed.all_changes(before.mailed, (_, _, _) => false)
}

// All that can happen to an event is to have its note fixed, and then to be withdrawn, once.
pub fn events_are_kept(before: State, after: State) -> Bool {
  after.events.all_changes(before.events, (_, old_event, new_event) => {
    was = old_event else return true
    now = new_event else return false
    was.withdrawal is none
      and (now == Event { ..was, withdrawal: now.withdrawal } or is_fixing(was, now))
  })
}

// Only the note changes, and its earlier words are all kept.
fn is_fixing(was: Event, now: Event) -> Bool {
  fix = now.fixes.last() else return false
  report = Report { ..was.report, note: now.report.note }
  fix.was == was.report.note and now == Event { ..was, report, fixes: was.fixes + [fix] }
}

// A story names each event's nest.
pub fn nests_are_kept(before: State, after: State) -> Bool {
  after.nests.all_changes(before.nests, (_, _, now) => now is not none)
}

// Otherwise a loss could be slipped into an old letter. All that can happen to a line is to be
// undone, once, if it's a letter, or to be erased with its sponsor.
pub fn history_is_kept(before: State, after: State, reader: Reader) -> Bool {
  after.history.all_changes(before.history, ((sponsor_id, _), old_line, new_line) => {
    was = old_line else return true
    now = new_line else return not after.sponsors.has(sponsor_id)
    was.read(reader) is some(sent) and now.read(reader) is some(kept) and is_undoing(sent, kept)
  })
}

fn is_undoing(was: Record, now: Record) -> Bool {
  :letter(letter) = now.act else return false
  was == Record { ..now, act: :letter(Letter { ..letter, undone_by: none }) }
}

// All that can happen to a mailing's letter is to stop waiting, or to be erased with its sponsor.
pub fn prepared_letters_are_kept(before: State, after: State, reader: Reader) -> Bool {
  after.mailed.all_changes(before.mailed, ((sponsor_id, _), old_row, new_row) => {
    was = old_row else return true
    now = new_row else return not after.sponsors.has(sponsor_id)
    was.read(reader) is some(prepared)
      and now.read(reader) is some(kept)
      and prepared == Mailed { ..kept, delivery: :waiting }
  })
}

pub fn mailings_tell_what_they_held(before: State, after: State, reader: Reader) -> Bool {
  after.history.all_changes(before.history, ((sponsor_id, _), old_line, new_line) => {
    (none, some(line)) = (old_line, new_line) else return true
    some(:letter(letter)) = line.read(reader)?.act else return true
    key = (sponsor_id, letter.mailing_id else return true)
    before.mailed.get(key)?.read(reader) is some(prepared)
      and prepared.delivery is :waiting
      and after.mailed.get(key)?.read(reader)?.delivery == :sent
      and letter.covered.all(item => prepared.news.has(item))
  })
}

pub fn dates_have_come(before: State, after: State, now: Moment) -> Bool {
  after.events.all_new_values(
    before.events,
    event => event.report.date,
    date => date <= dates.latest_on_earth(now),
  )
}

pub fn losses_come_before_requests(before: State, after: State) -> Bool {
  after.sponsorships.all_changes(before.sponsorships, ((sponsor_id, _), was, now) => {
    is_new_request = now?.status is some(:asked(_)) and now?.status != was?.status
    not (is_new_request and untold.has_loss(after, sponsor_id))
  })
}

pub fn no_change_hides_a_loss(before: State, after: State) -> Bool {
  after.sponsorships.all_changes(before.sponsorships, ((sponsor_id, nest_id), _, now) => {
    changed = now else return true
    not untold.would_hide_loss(before, sponsor_id, nest_id, changed)
  })
}

pub fn no_removal_hides_a_loss(before: State, after: State) -> Bool {
  after.sponsorships.all_changes(before.sponsorships, ((sponsor_id, nest_id), _, now) => {
    now is not none or untold.losses_at(before, sponsor_id, nest_id).is_empty()
  })
}

pub fn bounced_losses_are_kept(before: State, after: State) -> Bool {
  after.bounced.all_changes(before.bounced, (_, _, now) => now is not none)
}

// A loss that stops counting as told is owed again, unless it's withdrawn or its sponsor is erased.
pub spec fn losses_come_back(before: State, after: State) -> Bool {
  every key: (Text, Text) {
    if before.told.row(key) is not none
        and after.told.row(key) is none
        and after.sponsors.row(key.0) is not none
        and untold.is_standing_loss(after, key.1) {
      untold.is_untold_loss(after, key.0, key.1)
    }
  }
}

// A loss that's owed stays owed until it's told or withdrawn, or an admin clears it.
pub spec fn losses_stay_owed(before: State, after: State, by_admin: Bool) -> Bool {
  every key: (Text, Text) {
    if untold.is_untold_loss(before, key.0, key.1) {
      untold.is_untold_loss(after, key.0, key.1)
        or after.told.row(key) is not none
        or after.events.row(key.1)?.withdrawal is not none
        or (by_admin and clears(before, after, key.0, key.1))
    }
  }
}

// The change erases that sponsor, removes their sponsorship of that event's nest, or waives it.
spec fn clears(before: State, after: State, sponsor_id: Text, event_id: Text) -> Bool {
  after.sponsors.row(sponsor_id) is none
    or (before.events.row(event_id) is some(event)
      and before.sponsorships.row((sponsor_id, event.nest_id)) is not none
      and after.sponsorships.row((sponsor_id, event.nest_id)) is none)
    or (any id: Text {
      before.history.row((sponsor_id, id)) is none
        and record_in(after.history.row((sponsor_id, id))) is some(record)
        and record.act is :waiver(loss)
        and loss.id == event_id
    })
}
