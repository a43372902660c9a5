// What field staff do to the nest log.
import calls { Edit }
import unicode
import server/backend { Tx, User }
import ../share/events { Note, Report }
import ./access
import ./dates
import ./log { Event, Fix, Nest, NestDetails, Reason, Withdrawal }
import ./nests
import ./state { stamp, State }
import ./story
import ./untold

export mutation add_nest(user: User, edit db: State, edit tx: Tx, nest: NestDetails) -> Text {
  access.permit(user, :write_log)
  id = tx.new_id()
  check_code_is_free(db, id, nest.code)
  db.nests.insert(id, Nest { details: nest })
  id
}

export mutation edit_nest(
  user: User,
  edit db: State,
  id: Text,
  change: Edit<NestDetails>,
) -> NestDetails {
  nest = change.over(access.nest(db, user, id, :write_log))
  check_code_is_free(db, id, nest.code)
  db.nests.put(id, Nest { details: nest })
  nest
}

fn check_code_is_free(db: State, nest_id: Str, code: Str) {
  (other_id, other) = db.nests.find(it => it.code, unicode.name_key(code)) else return
  if other_id != nest_id {
    fail calls.invalid("There's already a nest {other.details.code}.", field: "code")
  }
}

// The hold and the stories go by the log, so they're only right if it has what was typed.
spec fn is_logged(db: State, id: Text, nest_id: Text, typed: Report) -> Bool {
  db.events.row(id) is some(event)
    and event.nest_id == nest_id
    and event.withdrawal is none
    and event.report == Report { ..typed, count: event.report.count }
    and (if typed.kind.is_counted { event.report.count == typed.count })
}

// Returns the new event's id.
export mutation enter(
  user: User,
  edit db: State,
  edit tx: Tx,
  nest_id: Text,
  report: Report,
) -> Text {
  claim if succeeds {
    is_logged(db, result, nest_id, report) and db.events.differs_only_at((old db).events, result)
  }

  id = tx.new_id()
  add_event(user, edit db, edit tx, id, nest_id, report, first_id: none)
  id
}

export mutation withdraw(user: User, edit db: State, edit tx: Tx, id: Text, reason: Reason) {
  claim if succeeds {
    db.events.row(id)?.withdrawal is some(withdrawal)
      and withdrawal.reason == reason
      and withdrawal.replacement_id is none
      and db.events.differs_only_at((old db).events, id)
  }

  _ = withdraw_event(user, edit db, edit tx, id, reason, replacement_id: none)
}

// This is one change, so there's no moment at which a corrected loss is missing from the log, and a
// renewal request could slip through.
export mutation correct(
  user: User,
  edit db: State,
  edit tx: Tx,
  id: Text,
  report: Report,
  reason: Reason,
) -> Text {
  claim if succeeds {
    db.events.row(id) is some(event)
      and event.withdrawal?.reason == reason
      and event.withdrawal?.replacement_id == result
      and (old db).events.row(result) is none
      and is_logged(db, result, event.nest_id, report)
      and (every other: Text {
        other == id or other == result or db.events.row(other) == (old db).events.row(other)
      })
  }

  // A loss that's corrected to a loss is still the same one, so it's owed to the same people.
  claim if succeeds and report.kind.is_loss and untold.loss_id_of(old db, id) is some(loss_id) {
    untold.loss_id_of(db, result) == loss_id
  }

  // So correcting its date doesn't let anyone off a loss that only an undone letter makes theirs.
  claim if succeeds and report.kind.is_loss {
    every sponsor_id: Text {
      if untold.is_theirs(old db, sponsor_id, id)
          and not untold.is_covered(old db, sponsor_id, id) {
        untold.is_theirs(db, sponsor_id, result)
      }
    }
  }

  replacement_id = tx.new_id()
  wrong = withdraw_event(user, edit db, edit tx, id, reason, replacement_id)
  if tidied(report) == wrong.report { fail calls.invalid("That's what the entry already says.") }
  first_id = if report.kind.is_loss { wrong.loss_id(id) } else { none }
  add_event(user, edit db, edit tx, replacement_id, wrong.nest_id, report, first_id)
  replacement_id
}

// `fixes_seen` is how often the note had been fixed when the form was opened. Its words wouldn't
// show a colleague's fix that another had put back.
export mutation fix_note(
  user: User,
  edit db: State,
  edit tx: Tx,
  id: Text,
  fixes_seen: Int,
  note: Note,
) {
  // Just that entry's note changes, and nothing in the book.
  claim identical(db, State { ..old db, events: db.events })
  claim db.events.differs_only_at((old db).events, id)
  claim if succeeds {
    (old db).events.row(id) is some(was)
      and db.events.row(id) is some(now)
      and now == Event { ..was, report: Report { ..was.report, note }, fixes: now.fixes }
      and now.fixes.size == was.fixes.size + 1
      and now.fixes.last()?.stamp.user_id == tx.user_id
  }

  claim succeeds
    == (access.may(user.role, :write_log) and is_fair_fix(old db, id, fixes_seen, note))

  // Nobody gains or loses any news, or a correction, so no hold starts or is lifted.
  claim every key: (Text, Text) {
    untold.is_untold(db, key.0, key.1) == untold.is_untold(old db, key.0, key.1)
      and untold.is_untold_loss(db, key.0, key.1) == untold.is_untold_loss(old db, key.0, key.1)
      and story.is_misinformed(db, key.0, key.1) == story.is_misinformed(old db, key.0, key.1)
  }

  var event = standing_event(db, user, id)
  if event.fixes.size != fixes_seen {
    fail calls.invalid("A colleague has just fixed this note, so yours wasn't saved.")
  }

  if note == event.report.note { fail calls.invalid("That's what the note already says.") }
  event.fixes.push(Fix { was: event.report.note, stamp: stamp(tx) })
  event.report.note = note
  check_fits_log(db, user, event.nest_id, event.report)
  db.events.put(id, event)
}

spec fn is_fair_fix(db: State, id: Text, fixes_seen: Int, note: Note) -> Bool {
  db.events.row(id) is some(event)
    and event.withdrawal is none
    and event.fixes.size == fixes_seen
    and note != event.report.note
    and not (event.report.kind is :field_note and note.is_blank())
    and not stands_in_log(db, event.nest_id, Report { ..event.report, note })
}

spec fn stands_in_log(db: State, nest_id: Text, report: Report) -> Bool {
  any id: Text {
    db.events.row(id) is some(event)
      and event.withdrawal is none
      and event.nest_id == nest_id
      and event.report == report
  }
}

fn add_event(
  user: User,
  edit db: State,
  edit tx: Tx,
  id: Str,
  nest_id: Str,
  typed: Report,
  first_id: Text?,
) {
  _ = access.nest(db, user, nest_id, :write_log)
  report = tidied(typed)
  dates.check_has_come(report.date, tx.now, "date")
  check_fits_log(db, user, nest_id, report)
  db.events.insert(id, Event { nest_id, report, entered: stamp(tx), first_id })
}

fn check_fits_log(db: State, user: User, nest_id: Text, report: Report) {
  claim fails
    == ((report.kind is :field_note and report.note.is_blank())
      or stands_in_log(db, nest_id, report))

  if report.kind is :field_note and report.note.is_blank() {
    fail calls.invalid("Say what you saw.", field: "note")
  }

  if nests.standing_reports(access.events_at(db, user, nest_id)).has(report) {
    fail calls.invalid("That's already in this nest's log.")
  }
}

fn withdraw_event(
  user: User,
  edit db: State,
  edit tx: Tx,
  id: Str,
  reason: Reason,
  replacement_id: Text?,
) -> Event {
  var event = standing_event(db, user, id)
  event.withdrawal = Withdrawal { id: tx.new_id(), reason, stamp: stamp(tx), replacement_id }
  db.events.put(id, event)
  event
}

fn standing_event(db: State, user: User, id: Str) -> Event {
  event = access.event_to_change(db, user, id)
  if event.withdrawal is not none {
    fail calls.invalid("Someone has already corrected or withdrawn that entry.")
  }

  event
}

// A form keeps the number that was typed for another kind, which mustn't tell two reports apart.
fn tidied(report: Report) -> Report {
  Report { ..report, count: if report.kind.is_counted { report.count } else { 1 } }
}
