// Which nests each sponsor has, and for how long.
import calls
import server/backend { Tx, User }
import ../share/brood { Brood }
import ./access
import ./book { Sponsorship, Status, Term }
import ./dates
import ./history
import ./log { NestDetails }
import ./nests
import ./state { State }

// A sponsorship as a screen shows it. Each decision about one sends this back.
pub data Standing { sponsor_id: Text, nest_id: Text, term: Term, status: Status, revision: Int }

pub fn Standing.new(sponsor_id: Str, nest_id: Str, saved: Sponsorship) -> Standing {
  Standing { sponsor_id, nest_id, term: saved.term, status: saved.status, revision: saved.revision }
}

pub data SponsoredNest { standing: Standing, nest: NestDetails, brood: Brood }

export query of_sponsor(user: User, db: State, sponsor_id: Text) -> List<SponsoredNest> {
  access.sponsorships_of(db, user, sponsor_id).map(((nest_id, saved)) => SponsoredNest {
    standing: Standing(sponsor_id, nest_id, saved),
    nest: access.nest(db, user, nest_id, :read_log),
    brood: Brood.after(nests.standing_reports(access.events_at(db, user, nest_id))),
  })
}

export mutation add(
  user: User,
  edit db: State,
  edit tx: Tx,
  sponsor_id: Text,
  nest_id: Text,
  term: Term,
) {
  begin(user, edit db, edit tx, sponsor_id, nest_id, term)
}

pub fn begin(user: User, edit db: State, edit tx: Tx, sponsor_id: Str, nest_id: Str, term: Term) {
  contact = access.sponsor(db, user, sponsor_id)
  nest = access.nest(db, user, nest_id, :read_log)
  if db.sponsorships.has((sponsor_id, nest_id)) {
    fail calls.invalid("Nest {nest.code} is already on {contact.name}'s page.", field: "nest_id")
  }

  check_term(term, tx.now)
  db.sponsorships.insert((sponsor_id, nest_id), Sponsorship { term, entered_at: tx.now })
  _ = history.add(edit db, edit tx, sponsor_id, :sponsorship(nest_id, :started(term)))
}

fn check_term(term: Term, now: Moment) {
  dates.check_has_come(term.starts, now, "starts")
  if term.paid_until <= term.starts {
    fail calls.invalid("Choose a date after the start.", field: "paid_until")
  }
}
