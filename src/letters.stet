// Recording what a sponsor has been told. The telling itself happens outside the app.
import calls
import server/backend { Tx, User }
import server/private_rows { Private }
import ../share/events { Note }
import ../share/news { Channel, News }
import ./access
import ./account
import ./book { Letter, office }
import ./history
import ./state { State }
import ./story

pub data Story { untold: List<News>, withdrawn: List<News> }

export query story_for(user: User, db: State, sponsor_id: Text) -> Story {
  Story {
    untold: story.for_sponsor(db, user, sponsor_id),
    withdrawn: story.withdrawn(db, user, sponsor_id),
  }
}

// The page names each thing that was ticked. There's no "all" and no "up to this date", since
// either would take in an entry that the writer never saw.
export mutation mark_told(
  user: User,
  edit db: State,
  edit tx: Tx,
  sponsor_id: Text,
  ticked: List<Text>,
  channel: Channel,
  note: Note,
) {
  claim every key: (Text, Text) {
    if db.told.row(key) != (old db).told.row(key) { key.0 == sponsor_id and ticked.has(key.1) }
  }

  claim if succeeds {
    every id in ticked { db.told.row((sponsor_id, id)) is not none }
  }

  covered = news_to_cover(db, user, sponsor_id, ticked)
  letter_id = history.add(edit db, edit tx, sponsor_id, :letter(Letter { channel, covered }), note)
  for id in ticked { db.told.put((sponsor_id, id), letter_id) }
}

fn news_to_cover(db: State, user: User, sponsor_id: Text, ticked: [Text]) -> List<News> {
  name = access.sponsor(db, user, sponsor_id).name
  if ticked.is_empty() { fail calls.invalid("Tick what you told {name} about.") }
  if ticked.any(id => db.told.has((sponsor_id, id))) {
    fail calls.invalid(
      "Someone has just marked some of that as told, so nothing was saved. See {name}'s history."
    )
  }

  wanted = Set.of(ticked)
  tellable = story.for_sponsor(db, user, sponsor_id) + story.withdrawn(db, user, sponsor_id)
  covered = tellable.filter(item => wanted.has(item.id))
  if covered.size != wanted.size { fail calls.invalid("Some of that isn't news for {name}.") }
  covered
}

// For a letter that bounced, or a tick that was a slip. Its news becomes untold again, and it stays
// in the history.
export mutation undo(user: User, edit db: State, sponsor_id: Text, letter_id: Text) {
  var record = access.record(db, user, sponsor_id, letter_id)
  :letter(letter) = record.act else fail calls.invalid("Only a letter can be undone.")
  if letter.undone_by is some(name) { fail calls.invalid("{name} has already undone that.") }

  for item in letter.covered { db.told.remove((sponsor_id, item.id)) }
  record.act = :letter(Letter { ..letter, undone_by: account.name_of(db, user.id) })
  db.history.put((sponsor_id, letter_id), Private(office, record))
}
