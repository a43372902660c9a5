// Ending a sponsorship, and putting right one that was entered wrongly. None of these gives
// supporter staff a way around the hold on renewals.
import calls { Edit, Seen }
import server/backend { Tx, User }
import ../share/events { Note }
import ../share/roles { Role }
import ./access
import ./book { Record, record_in, Sponsorship, Term }
import ./history
import ./invariants
import ./rules
import ./sponsorships { Standing }
import ./state { stamp, State }
import ./story
import ./untold

// What has already happened at the nest is still theirs to hear.
export mutation end(user: User, edit db: State, edit tx: Tx, seen: Seen<Standing>, note: Note) {
  Standing { sponsor_id, nest_id, .. } = seen.value
  saved = sponsorships.unless_changed(db, user, seen)
  if saved.status is :ended(_) { fail calls.invalid("That sponsorship has already ended.") }

  ended = Sponsorship { ..saved, status: :ended(tx.now) }
  sponsorships.save(edit db, edit tx, sponsor_id, nest_id, ended, :ended, note)
}

export mutation resume(user: User, edit db: State, edit tx: Tx, seen: Seen<Standing>) {
  Standing { sponsor_id, nest_id, .. } = seen.value
  saved = sponsorships.unless_changed(db, user, seen)
  if saved.status is not :ended(_) { fail calls.invalid("That sponsorship hasn't ended.") }

  running = Sponsorship { ..saved, status: :running }
  sponsorships.save(edit db, edit tx, sponsor_id, nest_id, running, :resumed)
}

export mutation correct_term(
  user: User,
  edit db: State,
  edit tx: Tx,
  sponsor_id: Text,
  nest_id: Text,
  change: Edit<Term>,
) -> Term {
  saved = access.sponsorship(db, user, sponsor_id, nest_id)
  term = change.over(saved.term)
  if term == saved.term { return term }

  sponsorships.check_term(term, tx.now)
  corrected = Sponsorship { ..saved, term }
  sponsorships.save(edit db, edit tx, sponsor_id, nest_id, corrected, :corrected(term))
  term
}

// For a nest that was never theirs.
export mutation remove(user: User, edit db: State, edit tx: Tx, seen: Seen<Standing>) {
  // It clears what's untold at that nest for that sponsor, and nothing else.
  claim if succeeds and invariants.losses_stand_once(old db) {
    every key: (Text, Text) {
      is_cleared =
        key.0 == seen.value.sponsor_id and db.events.row(key.1)?.nest_id == seen.value.nest_id
      untold.is_untold(db, key.0, key.1)
        == (untold.is_untold(old db, key.0, key.1) and not is_cleared)
    }
  }

  Standing { sponsor_id, nest_id, .. } = seen.value
  _ = sponsorships.unless_changed(db, user, seen)
  losses = untold.losses_at(db, sponsor_id, nest_id)
  if not losses.is_empty() and not access.may_remove_with_loss(tx.role) {
    fail calls.forbidden(
      "They haven't been told of a loss at this nest, so only an admin can remove it."
    )
  }

  db.sponsorships.remove((sponsor_id, nest_id))
  loss_ids = losses.filter_map(id => untold.loss_id_of(db, id))
  prove if invariants.losses_stand_once(old db) {
    every id: Text {
      if untold.is_standing_loss(old db, id) and untold.loss_id_of(old db, id) is some(loss_id) {
        loss_ids.has(loss_id) == losses.has(id)
      }
    }
  }

  for done, loss_id in loss_ids {
    invariant every key: (Text, Text) {
      db.bounced.row(key)
        == if key.0 == sponsor_id and loss_ids[..done].has(key.1) {
          none
        } else {
          (old db).bounced.row(key)
        }
    }

    db.bounced.remove((sponsor_id, loss_id))
  }

  _ = history.add(edit db, edit tx, sponsor_id, :sponsorship(nest_id, :removed))
}

pub type WaiverReason = Text
  where not it.is_blank() and it.char_count() <= 1_000, "Say why, in up to 1,000 characters."

// For a loss that came back with an undone letter, though the nest may never have been theirs.
export mutation waive(
  user: User,
  edit db: State,
  edit tx: Tx,
  sponsor_id: Text,
  event_id: Text,
  reason: WaiverReason,
) {
  claim succeeds
    == (user.role >= Role.admin.rank
      and (old db).sponsors.row(sponsor_id) is not none
      and untold.is_untold_loss(old db, sponsor_id, event_id)
      and not untold.is_covered(old db, sponsor_id, event_id))

  // It lets just that sponsor off just that loss, and marks nothing as told.
  claim if succeeds and invariants.losses_stand_once(old db) {
    every key: (Text, Text) {
      untold.is_untold(db, key.0, key.1)
        == (untold.is_untold(old db, key.0, key.1) and key != (sponsor_id, event_id))
    }
  }

  claim identical(db.told, (old db).told)

  // Their history says who waived what, and why.
  claim if succeeds {
    story.as_logged(db, event_id) is some(loss)
      and (any id: Text {
        (old db).history.row((sponsor_id, id)) is none
          and record_in(db.history.row((sponsor_id, id)))
            == Record { act: :waiver(loss), note: reason, stamp: stamp(tx) }
      })
  }

  claim if succeeds and invariants.losses_stand_once(old db) {
    rules.losses_stay_owed(old db, db, by_admin: true)
  }

  access.permit(user, :waive)
  name = access.sponsor(db, user, sponsor_id).name
  if not untold.event_ids(db, sponsor_id).has(event_id) {
    fail calls.invalid("{name} isn't owed that now, so there's nothing to waive.")
  }

  if not untold.waivable_ids(db, sponsor_id).has(event_id) {
    fail calls.invalid("One of {name}'s sponsorships covers that, so it can't be waived.")
  }

  loss_id = untold.loss_id_of(db, event_id) else panic("only a loss is owed without a sponsorship")
  db.bounced.remove((sponsor_id, loss_id))
  _ = history.add(edit db, edit tx, sponsor_id, :waiver(story.news_of(db, event_id)), reason)
}

// For someone who has asked to be forgotten.
export mutation erase_sponsor(user: User, edit db: State, id: Text) {
  claim succeeds == (user.role >= Role.admin.rank)
  claim if succeeds {
    db.sponsors.row(id) is none
      and (every other: Text {
        db.sponsorships.row((id, other)) is none
          and db.history.row((id, other)) is none
          and db.told.row((id, other)) is none
          and db.bounced.row((id, other)) is none
          and db.mailed.row((id, other)) is none
      })
  }

  // Nobody else loses anything.
  claim db.sponsors.differs_only_at((old db).sponsors, id)
  claim every key: (Text, Text) {
    if key.0 != id {
      db.sponsorships.row(key) == (old db).sponsorships.row(key)
        and identical(db.history.row(key), (old db).history.row(key))
        and db.told.row(key) == (old db).told.row(key)
        and db.bounced.row(key) == (old db).bounced.row(key)
        and identical(db.mailed.row(key), (old db).mailed.row(key))
    }
  }

  access.permit(user, :erase)
  db.sponsors.remove(id)
  _ = db.sponsorships.remove_range(:under(id))
  _ = db.history.remove_range(:under(id))
  _ = db.told.remove_range(:under(id))
  _ = db.bounced.remove_range(:under(id))
  _ = db.mailed.remove_range(:under(id))
}
