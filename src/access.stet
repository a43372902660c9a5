// Who may see and do what. Queries and mutations get their rows from these functions, and don't
// test the user themselves.
import calls
import server/backend { User }
import server/private_rows { Private }
import ../share/roles { Role }
import ./book { Contact, Mailed, Mailing, office, Record, record_in, Sponsorship }
import ./log { Event, NestDetails }
import ./state { State }

pub type Action = read_log | write_log | keep_book | waive | erase | manage_team

// The first row that matches wins.
table role_may(role: Role, action: Action) -> Bool {
  :admin     | _          => true
  _          | :read_log  => true
  :field     | :write_log => true
  :supporter | :keep_book => true
  _          | _          => false
}

table refusal(action: Action) -> Str {
  :read_log    => "Only the team can read the nest log."
  :write_log   => "Only field staff can change the nest log."
  :keep_book   => "Only supporter staff can see sponsors."
  :waive       => "Only an admin can waive a loss."
  :erase       => "Only an admin can erase a sponsor."
  :manage_team => "Only an admin can manage the team."
}

pub fn may(rank: Int, action: Action) -> Bool { role_may(roles.with_rank(rank), action) }

// Removing a sponsorship with an untold loss means that its sponsor will never hear of it. Erasing
// them would do the same, so it takes the same trust.
pub fn may_remove_with_loss(rank: Int) -> Bool { may(rank, :erase) }

pub fn permit(user: User, action: Action) {
  if not may(user.role, action) { fail calls.forbidden(refusal(action)) }
}

// ## The nest log

pub fn nest(db: State, user: User, id: Str, action: Action) -> NestDetails {
  permit(user, action)
  db.nests.get(id)?.details else fail calls.not_found("There's no such nest.")
}

// Every nest, with its id.
pub fn nests(db: State, user: User) -> List<(Text, NestDetails)> {
  permit(user, :read_log)
  db.nests.all().map(row => (row.key(), row.value().details))
}

// A nest's events, with their ids, in the order that they happened.
pub fn events_at(db: State, user: User, nest_id: Str) -> List<(Text, Event)> {
  claim if succeeds {
    (every row in result { db.events.row(row.0) == row.1 and row.1.nest_id == nest_id })
      and (every id: Text {
        if db.events.row(id) is some(event) and event.nest_id == nest_id { result.has((id, event)) }
      })
  }

  permit(user, :read_log)
  db.events
    .all_with_key(it => it.nest, nest_id)
    .to_list()
    .sorted_by(((_, event)) => event.report.order())
}

pub fn event_to_change(db: State, user: User, id: Str) -> Event {
  permit(user, :write_log)
  db.events.get(id) else fail calls.not_found("There's no such entry.")
}

// ## The sponsorship book
// Each of these refuses field staff before it looks anything up, so they can't tell what exists.

// The only way to look inside a private row.
pub fn unlock<T: Copy + Owned>(user: User, stored: Private<T>) -> T {
  claim if succeeds { user.role > Role.field.rank }

  permit(user, :keep_book)
  copy (stored.read(private_rows.read_as(office)) else panic("the office owns every private row"))
}

pub fn sponsor(db: State, user: User, id: Str) -> Contact {
  permit(user, :keep_book)
  stored = db.sponsors.get(id) else fail calls.not_found("That sponsor isn't in the book.")
  unlock(user, stored).contact
}

// Every sponsor, with their id.
pub fn sponsors(db: State, user: User) -> List<(Text, Contact)> {
  permit(user, :keep_book)
  db.sponsors.all().to_list().map(((id, stored)) => (id, unlock(user, stored).contact))
}

// A sponsor's sponsorships, each with its nest's id.
pub fn sponsorships_of(db: State, user: User, sponsor_id: Str) -> List<(Text, Sponsorship)> {
  claim if succeeds {
    every nest_id: Text {
      if db.sponsorships.row((sponsor_id, nest_id)) is some(saved) { result.has((nest_id, saved)) }
    }
  }

  permit(user, :keep_book)
  db.sponsorships.all().under(sponsor_id).to_list().map(((key, saved)) => (key.1, saved))
}

pub fn sponsorship(db: State, user: User, sponsor_id: Str, nest_id: Str) -> Sponsorship {
  permit(user, :keep_book)
  db.sponsorships.get((sponsor_id, nest_id))
    else fail calls.not_found("That sponsorship isn't in the book.")
}

// A sponsor's history, oldest first, with each record's id.
pub fn history_of(db: State, user: User, sponsor_id: Str) -> List<(Text, Record)> {
  claim succeeds == (user.role > Role.field.rank)
  claim if succeeds {
    (every line in result { record_in(db.history.row((sponsor_id, line.0))) == line.1 })
      and (every id: Text {
        if record_in(db.history.row((sponsor_id, id))) is some(kept) { result.has((id, kept)) }
      })
  }

  permit(user, :keep_book)
  db.history.all().under(sponsor_id).to_list().map(((key, stored)) => (key.1, unlock(user, stored)))
}

pub fn record(db: State, user: User, sponsor_id: Str, id: Str) -> Record {
  permit(user, :keep_book)
  unlock(
    user,
    db.history.get((sponsor_id, id)) else fail calls.not_found("That isn't in their history."),
  )
}

pub fn mailing(db: State, user: User, id: Str) -> Mailing {
  permit(user, :keep_book)
  unlock(user, db.mailings.get(id) else fail calls.not_found("There's no such mailing."))
}

// Every mailing, oldest first, with its id.
pub fn mailings(db: State, user: User) -> List<(Text, Mailing)> {
  permit(user, :keep_book)
  db.mailings.all().to_list().map(((id, stored)) => (id, unlock(user, stored)))
}

// A sponsor's letter in a mailing, if they have one.
pub fn mailed(db: State, user: User, sponsor_id: Str, mailing_id: Str) -> Mailed? {
  permit(user, :keep_book)
  unlock(user, try db.mailed.get((sponsor_id, mailing_id)))
}

// A mailing's letters, each with its sponsor's id.
pub fn letters_of_mailing(db: State, user: User, mailing_id: Str) -> List<(Text, Mailed)> {
  _ = mailing(db, user, mailing_id)
  db.mailed
    .all_with_key(it => it.mailing, mailing_id)
    .to_list()
    .map(((key, stored)) => (key.0, unlock(user, stored)))
}

// The id of the mailing in which a sponsor has a letter waiting.
pub fn waiting_in(db: State, user: User, sponsor_id: Str) -> Text? {
  permit(user, :keep_book)
  db.mailed.all_with_key(it => it.waiting, sponsor_id).keys().first()?.1
}
