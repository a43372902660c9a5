// Ending a sponsorship, and putting right one that was entered wrongly. None of these is a way
// around the hold on renewals.
import calls { Edit, Seen }
import server/backend { Tx, User }
import ../share/events { Note }
import ../share/roles { Role }
import ./access
import ./book { Sponsorship, Term }
import ./history
import ./sponsorships { Standing }
import ./state { State }
import ./untold

// What has already happened at the nest is still theirs to hear.
export mutation end(user: User, edit db: State, edit tx: Tx, seen: Seen<Standing>, note: Note) {
  Standing { sponsor_id, nest_id, .. } = seen.value
  saved = sponsorships.as_seen(db, user, seen)
  if saved.status is :ended(_) { fail calls.invalid("That sponsorship has already ended.") }

  ended = Sponsorship { ..saved, status: :ended(tx.now) }
  sponsorships.save(edit db, edit tx, sponsor_id, nest_id, ended, :ended, note)
}

export mutation resume(user: User, edit db: State, edit tx: Tx, seen: Seen<Standing>) {
  Standing { sponsor_id, nest_id, .. } = seen.value
  saved = sponsorships.as_seen(db, user, seen)
  if saved.status is not :ended(_) { fail calls.invalid("That sponsorship hasn't ended.") }

  running = Sponsorship { ..saved, status: :running }
  sponsorships.save(edit db, edit tx, sponsor_id, nest_id, running, :resumed)
}

export mutation correct_term(
  user: User,
  edit db: State,
  edit tx: Tx,
  sponsor_id: Text,
  nest_id: Text,
  change: Edit<Term>,
) -> Term {
  saved = access.sponsorship(db, user, sponsor_id, nest_id)
  term = change.over(saved.term)
  if term == saved.term { return term }

  sponsorships.check_term(term, tx.now)
  corrected = Sponsorship { ..saved, term }
  sponsorships.save(edit db, edit tx, sponsor_id, nest_id, corrected, :corrected(term))
  term
}

// For a nest that was never theirs.
export mutation remove(user: User, edit db: State, edit tx: Tx, seen: Seen<Standing>) {
  // It clears what's untold at that nest for that sponsor, and nothing else.
  claim if succeeds {
    every key: (Text, Text) {
      is_cleared =
        key.0 == seen.value.sponsor_id and db.events.row(key.1)?.nest_id == seen.value.nest_id
      untold.is_untold(db, key.0, key.1)
        == (untold.is_untold(old db, key.0, key.1) and not is_cleared)
    }
  }

  Standing { sponsor_id, nest_id, .. } = seen.value
  _ = sponsorships.as_seen(db, user, seen)
  losses = untold.losses_at(db, sponsor_id, nest_id)
  if not losses.is_empty() and not access.may(tx.role, :erase) {
    fail calls.forbidden(
      "They haven't been told of a loss at this nest, so only an admin can remove it."
    )
  }

  db.sponsorships.remove((sponsor_id, nest_id))
  for id in losses { db.bounced.remove((sponsor_id, id)) }
  _ = history.add(edit db, edit tx, sponsor_id, :sponsorship(nest_id, :removed))
}

// For someone who has asked to be forgotten.
export mutation erase_sponsor(user: User, edit db: State, id: Text) {
  claim succeeds == (user.role >= Role.admin.rank)
  claim if succeeds {
    db.sponsors.row(id) is none
      and (every other: Text {
        db.sponsorships.row((id, other)) is none
          and db.history.row((id, other)) is none
          and db.told.row((id, other)) is none
          and db.bounced.row((id, other)) is none
      })
  }

  // Nobody else loses anything.
  claim db.sponsors.differs_only_at((old db).sponsors, id)
  claim every key: (Text, Text) {
    if key.0 != id {
      db.sponsorships.row(key) == (old db).sponsorships.row(key)
        and identical(db.history.row(key), (old db).history.row(key))
        and db.told.row(key) == (old db).told.row(key)
        and db.bounced.row(key) == (old db).bounced.row(key)
    }
  }

  access.permit(user, :erase)
  db.sponsors.remove(id)
  _ = db.sponsorships.remove_range(:under(id))
  _ = db.history.remove_range(:under(id))
  _ = db.told.remove_range(:under(id))
  _ = db.bounced.remove_range(:under(id))
}
