// Recording what a sponsor has been told, and undoing that. The telling itself happens outside the
// app.
import calls
import server/backend { Tx, User }
import server/private_rows { Private }
import ../share/events { Note }
import ../share/news { Channel, News }
import ../share/roles { Role }
import ./access
import ./account
import ./book { history_letter_in, Letter, office, Record, record_in, tells }
import ./bounces
import ./history
import ./invariants
import ./state { State }
import ./story
import ./untold
import ./versions { Version }

// The page names each thing that was ticked. There's no "all" and no "up to this date", since
// either would take in an entry that the writer never saw. `ticked_versions` says how each read
// when it was ticked, and one that it leaves out is taken as it reads now.
export mutation mark_told(
  user: User,
  edit db: State,
  edit tx: Tx,
  sponsor_id: Text,
  ticked: List<Text>,
  channel: Channel,
  note: Note,
  ticked_versions: Map<Text, Version> = Map(),
) {
  claim every key: (Text, Text) {
    if db.told.row(key) != (old db).told.row(key) { key.0 == sponsor_id and ticked.has(key.1) }
  }

  claim if succeeds {
    every id in ticked { db.told.row((sponsor_id, id)) is not none }
  }

  // One new letter accounts for all of it, and covers nothing else.
  claim if succeeds {
    db.told.row((sponsor_id, ticked[0])) is some(new_id)
      and (old db).history.row((sponsor_id, new_id)) is none
      and db.history.differs_only_at((old db).history, (sponsor_id, new_id))
      and (every id: Text {
        tells(db.history.row((sponsor_id, new_id)), id) == ticked.has(id)
      })
      and (every id in ticked {
        (old db).told.row((sponsor_id, id)) is none and db.told.row((sponsor_id, id)) == new_id
      })
  }

  // The letter holds only this sponsor's news, in the words that the log had when it was ticked.
  claim if succeeds {
    db.told.row((sponsor_id, ticked[0])) is some(new_id)
      and history_letter_in(db.history.row((sponsor_id, new_id))) is some(letter)
      and (every item in letter.covered { is_as_ticked(old db, sponsor_id, item, ticked_versions) })
  }

  // Untold events are never refused, so a hold can always be lifted.
  claim if is_fair_letter(old db, user, sponsor_id, ticked) { succeeds }

  covered = news_to_cover(db, user, sponsor_id, ticked, ticked_versions)
  _ = record(edit db, edit tx, sponsor_id, Letter { channel, covered }, note)
}

spec fn is_as_ticked(
  db: State,
  sponsor_id: Text,
  item: News,
  ticked_versions: Map<Text, Version>,
) -> Bool {
  any now: News {
    story.can_be_ticked(db, sponsor_id, now)
      and item == versions.as_ticked(db, now, ticked_versions.get(now.id))
  }
}

spec fn is_fair_letter(db: State, user: User, sponsor_id: Text, ticked: [Text]) -> Bool {
  user.role > Role.field.rank
    and db.sponsors.row(sponsor_id) is not none
    and ticked.size > 0
    and (every id in ticked { untold.is_untold(db, sponsor_id, id) })
}

fn news_to_cover(
  db: State,
  user: User,
  sponsor_id: Text,
  ticked: [Text],
  ticked_versions: Map<Text, Version>,
) -> List<News> {
  claim if succeeds {
    (every item in result { ticked.has(item.id) })
      and (every id in ticked {
        db.told.row((sponsor_id, id)) is none and any item in result { item.id == id }
      })
  }

  claim if succeeds {
    every item in result { is_as_ticked(db, sponsor_id, item, ticked_versions) }
  }

  claim if is_fair_letter(db, user, sponsor_id, ticked) { succeeds }

  name = access.sponsor(db, user, sponsor_id).name
  if ticked.is_empty() { fail calls.invalid("Tick what you told {name} about.") }
  if ticked.any(id => db.told.has((sponsor_id, id))) {
    fail calls.invalid(
      "Someone has just marked some of that as told, so nothing was saved. See {name}'s history."
    )
  }

  wanted = Set.of(ticked)
  tellable = story.for_sponsor(db, user, sponsor_id) + story.withdrawn(db, user, sponsor_id)
  covered = tellable.filter(item => wanted.has(item.id))
  found = Set.of(covered.map(item => item.id))
  if not ticked.all(id => found.has(id)) {
    fail calls.invalid("Some of that isn't news for {name}.")
  }

  covered.map(item => versions.as_ticked(db, item, ticked_versions.get(item.id)))
}

// Adds a letter to a sponsor's history, marks what it covered as told, and returns its id.
pub fn record(edit db: State, edit tx: Tx, sponsor_id: Text, letter: Letter, note: Note) -> Text {
  proved require letter.undone_by is none
  proved require every item in letter.covered { db.told.row((sponsor_id, item.id)) is none }
  claim (old db).history.row((sponsor_id, result)) is none
    and db.history.differs_only_at((old db).history, (sponsor_id, result))
    and history_letter_in(db.history.row((sponsor_id, result))) == letter

  claim if invariants.told_matches_letters(old db) { invariants.told_matches_letters(db) }
  claim every key: (Text, Text) {
    db.told.row(key)
      == if key.0 == sponsor_id and letter.covered.any(item => item.id == key.1) {
        result
      } else {
        (old db).told.row(key)
      }
  }

  letter_id = history.add(edit db, edit tx, sponsor_id, :letter(letter), note)
  for done, item in letter.covered {
    invariant every key: (Text, Text) {
      db.told.row(key)
        == if key.0 == sponsor_id and letter.covered[..done].any(it => it.id == key.1) {
          letter_id
        } else {
          (old db).told.row(key)
        }
    }

    db.told.put((sponsor_id, item.id), letter_id)
  }

  letter_id
}

// For a letter that bounced, or a tick that was a slip. Its news becomes untold again, and it stays
// in the history. Its losses, or those that have corrected them, are owed even if no sponsorship
// covers them now.
export mutation undo(user: User, edit db: State, sponsor_id: Text, letter_id: Text) {
  spec line = (old db).history.row((sponsor_id, letter_id))
  claim succeeds
    == (user.role > Role.field.rank
      and history_letter_in(line) is some(sent)
      and sent.undone_by is none)

  // Just what that letter covered becomes untold, and just for that sponsor.
  claim if succeeds {
    every key: (Text, Text) {
      db.told.row(key)
        == if key.0 == sponsor_id and tells(line, key.1) { none } else { (old db).told.row(key) }
    }
  }

  // Just its losses are owed without a sponsorship.
  claim if succeeds {
    every key: (Text, Text) {
      is_back = key.0 == sponsor_id
        and (any id: Text {
          tells(line, id)
            and untold.loss_id_of(old db, id) == key.1
            and bounces.comes_back(old db, sponsor_id, letter_id, id)
        })

      db.bounced.row(key) == if is_back { letter_id } else { (old db).bounced.row(key) }
    }
  }

  // The letter is kept, struck out.
  claim if succeeds {
    db.history.differs_only_at((old db).history, (sponsor_id, letter_id))
      and record_in(line) is some(was)
      and was.act is :letter(sent)
      and record_in(db.history.row((sponsor_id, letter_id))) == Record {
        ..was,
        act: :letter(Letter { ..sent, undone_by: account.name_of(db, user.id) }),
      }
  }

  var record = access.record(db, user, sponsor_id, letter_id)
  :letter(letter) = record.act else fail calls.invalid("Only a letter can be undone.")
  if letter.undone_by is some(name) { fail calls.invalid("{name} has already undone that.") }

  prove history_letter_in(line) == letter
  returning = bounces.losses_to_return(db, user, sponsor_id, letter_id, letter)
  for done, item in letter.covered {
    invariant every key: (Text, Text) {
      db.told.row(key)
        == if key.0 == sponsor_id and letter.covered[..done].any(it => it.id == key.1) {
          none
        } else {
          (old db).told.row(key)
        }
    }

    db.told.remove((sponsor_id, item.id))
  }

  for done, loss_id in returning {
    invariant every key: (Text, Text) {
      db.bounced.row(key)
        == if key.0 == sponsor_id and returning[..done].has(key.1) {
          letter_id
        } else {
          (old db).bounced.row(key)
        }
    }

    db.bounced.put((sponsor_id, loss_id), letter_id)
  }

  record.act = :letter(Letter { ..letter, undone_by: account.name_of(db, user.id) })
  db.history.put((sponsor_id, letter_id), Private(office, record))
}
