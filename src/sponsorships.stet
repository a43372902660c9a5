// Which nests each sponsor has, and for how long.
import calls { Seen }
import time
import server/backend { Now, Tx, User }
import ../share/brood { Brood }
import ../share/events { Note }
import ../share/renewal_stage { notice_days, RenewalStage }
import ./access
import ./book { Sponsorship, Status, Step, Term }
import ./dates
import ./history
import ./log { NestDetails }
import ./nests
import ./state { State }
import ./untold

// A sponsorship as a screen shows it. Each decision about one sends this back.
pub data Standing { sponsor_id: Text, nest_id: Text, term: Term, status: Status, revision: Int }

pub fn Standing.new(sponsor_id: Str, nest_id: Str, saved: Sponsorship) -> Standing {
  Standing { sponsor_id, nest_id, term: saved.term, status: saved.status, revision: saved.revision }
}

pub data SponsoredNest {
  standing: Standing,
  nest: NestDetails,
  brood: Brood,
  stage: RenewalStage,
  may_ask: Bool,
}

// The asking happens outside the app, so a card that invited it would get around the hold.
pub spec fn keeps_hold(db: State, card: SponsoredNest) -> Bool {
  if untold.has_loss(db, card.standing.sponsor_id) {
    not card.may_ask and card.stage is not :ready | :asked
  } else {
    card.may_ask == (card.standing.status is :running) and card.stage is not :held | :asked_and_held
  }
}

export query of_sponsor(user: User, db: State, now: Now, sponsor_id: Text) -> List<SponsoredNest> {
  claim if succeeds {
    every card in result { keeps_hold(db, card) }
  }

  claim if succeeds {
    every nest_id: Text {
      if db.sponsorships.row((sponsor_id, nest_id)) is not none {
        any card in result { card.standing.nest_id == nest_id }
      }
    }
  }

  nests_of(db, user, now, sponsor_id)
}

pub fn nests_of(db: State, user: User, now: Moment, sponsor_id: Text) -> List<SponsoredNest> {
  claim if succeeds {
    every card in result {
      card.standing.sponsor_id == sponsor_id and keeps_hold(db, card)
    }
  }

  theirs = access.sponsorships_of(db, user, sponsor_id)
  has_loss = untold.has_loss(db, sponsor_id)
  theirs.map(((nest_id, saved)) => SponsoredNest {
    standing: Standing(sponsor_id, nest_id, saved),
    nest: access.nest(db, user, nest_id, :read_log),
    brood: Brood.after(nests.standing_reports(access.events_at(db, user, nest_id))),
    stage: stage_for(saved.status, is_due(saved.term, now), has_loss),
    may_ask: saved.status is :running and not has_loss,
  })
}

fn is_due(term: Term, now: Moment) -> Bool {
  time.days_between(time.date(now), term.paid_until) <= notice_days
}

table stage_for(status: Status, is_due_now: Bool, has_loss: Bool) -> RenewalStage {
  :ended(_) | _     | _     => :ended
  :asked(_) | _     | true  => :asked_and_held
  :asked(_) | _     | false => :asked
  :running  | false | _     => :paid_up
  :running  | true  | true  => :held
  :running  | true  | false => :ready
}

export mutation add(
  user: User,
  edit db: State,
  edit tx: Tx,
  sponsor_id: Text,
  nest_id: Text,
  term: Term,
) {
  begin(user, edit db, edit tx, sponsor_id, nest_id, term)
}

pub fn begin(user: User, edit db: State, edit tx: Tx, sponsor_id: Str, nest_id: Str, term: Term) {
  contact = access.sponsor(db, user, sponsor_id)
  nest = access.nest(db, user, nest_id, :read_log)
  if db.sponsorships.has((sponsor_id, nest_id)) {
    fail calls.invalid("Nest {nest.code} is already on {contact.name}'s page.", field: "nest_id")
  }

  check_term(term, tx.now)
  db.sponsorships.insert((sponsor_id, nest_id), Sponsorship { term, entered_at: tx.now })
  _ = history.add(edit db, edit tx, sponsor_id, :sponsorship(nest_id, :started(term)))
}

pub fn check_term(term: Term, now: Moment) {
  dates.check_has_come(term.starts, now, "starts")
  if term.paid_until <= term.starts {
    fail calls.invalid("Choose a date after the start.", field: "paid_until")
  }
}

// Returns the saved sponsorship, unless it has changed since the user saw it.
pub fn unless_changed(db: State, user: User, seen: Seen<Standing>) -> Sponsorship {
  Standing { sponsor_id, nest_id, .. } = seen.value
  saved = access.sponsorship(db, user, sponsor_id, nest_id)
  seen.check_unchanged(Standing(sponsor_id, nest_id, saved))
  saved
}

// Saves a change, with the line of history that says what it was.
pub fn save(
  edit db: State,
  edit tx: Tx,
  sponsor_id: Text,
  nest_id: Text,
  changed: Sponsorship,
  step: Step,
  note: Note = "",
) {
  if untold.would_hide_loss(db, sponsor_id, nest_id, changed) {
    fail calls.invalid(
      "That would leave out a loss that they haven't been told of. Tell them first."
    )
  }

  db.sponsorships.put((sponsor_id, nest_id), Sponsorship {
    ..changed,
    revision: changed.revision + 1,
  })

  _ = history.add(edit db, edit tx, sponsor_id, :sponsorship(nest_id, step), note)
}
