// Asking sponsors to renew, and recording that they have.
import calls { Seen }
import time
import server/backend { Now, Tx, User }
import ../share/events { Note }
import ./access
import ./book { Sponsorship }
import ./sponsorships { SponsoredNest, Standing }
import ./state { State }
import ./untold

pub data DueRenewal { sponsor_name: Text, sponsored: SponsoredNest }

// The sponsorships that are due, overdue or asked about, with the first to run out at the top.
export query due(user: User, db: State, now: Now) -> List<DueRenewal> {
  claim if succeeds {
    every renewal in result { sponsorships.keeps_hold(db, renewal.sponsored) }
  }

  var found = List<DueRenewal>()
  for (id, contact) in access.sponsors(db, user) {
    invariant every renewal in found { sponsorships.keeps_hold(db, renewal.sponsored) }

    for sponsored in sponsorships.nests_of(db, user, now, id) {
      if sponsored.stage is :paid_up | :ended { continue }
      found.push(DueRenewal { sponsor_name: contact.name, sponsored })
    }
  }

  found.sorted_by(it => it.sponsored.standing.term.paid_until)
}

export mutation open_request(user: User, edit db: State, edit tx: Tx, seen: Seen<Standing>) {
  Standing { sponsor_id, nest_id, .. } = seen.value
  saved = sponsorships.unless_changed(db, user, seen)
  if saved.status is :asked(_) { fail calls.invalid("A renewal request is already open.") }
  check_not_ended(saved)
  if untold.has_loss(db, sponsor_id) {
    name = access.sponsor(db, user, sponsor_id).name
    fail calls.invalid("{name} hasn't been told of a loss. Tell them before you ask them to renew.")
  }

  asked = Sponsorship { ..saved, status: :asked(tx.now) }
  sponsorships.save(edit db, edit tx, sponsor_id, nest_id, asked, :asked)
}

export mutation cancel_request(user: User, edit db: State, edit tx: Tx, seen: Seen<Standing>) {
  Standing { sponsor_id, nest_id, .. } = seen.value
  saved = sponsorships.unless_changed(db, user, seen)
  if saved.status is not :asked(_) { fail calls.invalid("No renewal request is open.") }

  running = Sponsorship { ..saved, status: :running }
  sponsorships.save(edit db, edit tx, sponsor_id, nest_id, running, :request_canceled)
}

// This needs no request and isn't held by a loss, since the sponsor has already paid.
export mutation record(
  user: User,
  edit db: State,
  edit tx: Tx,
  seen: Seen<Standing>,
  paid_until: time.Date,
  note: Note,
) {
  Standing { sponsor_id, nest_id, .. } = seen.value
  var renewed = sponsorships.unless_changed(db, user, seen)
  check_not_ended(renewed)
  if paid_until <= renewed.term.paid_until {
    fail calls.invalid("They've already paid until then. Choose a later date.", field: "paid_until")
  }

  renewed.term.paid_until = paid_until
  renewed.status = :running
  sponsorships.save(edit db, edit tx, sponsor_id, nest_id, renewed, :renewed(paid_until), note)
}

fn check_not_ended(saved: Sponsorship) {
  if saved.status is :ended(_) {
    fail calls.invalid("That sponsorship has ended. Resume it first.")
  }
}
