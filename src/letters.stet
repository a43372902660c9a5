// Recording what a sponsor has been told. The telling itself happens outside the app.
import calls
import server/backend { Tx, User }
import ../share/events { Note }
import ../share/news { Channel, News }
import ./access
import ./book { Letter }
import ./history
import ./state { State }
import ./story

pub data Story { untold: List<News>, withdrawn: List<News> }

export query story_for(user: User, db: State, sponsor_id: Text) -> Story {
  Story {
    untold: story.for_sponsor(db, user, sponsor_id),
    withdrawn: story.withdrawn(db, user, sponsor_id),
  }
}

// The page names each thing that was ticked. There's no "all" and no "up to this date", since
// either would take in an entry that the writer never saw.
export mutation mark_told(
  user: User,
  edit db: State,
  edit tx: Tx,
  sponsor_id: Text,
  ticked: List<Text>,
  channel: Channel,
  note: Note,
) {
  claim every key: (Text, Text) {
    if db.told.row(key) != (old db).told.row(key) { key.0 == sponsor_id and ticked.has(key.1) }
  }

  claim if succeeds {
    every id in ticked { db.told.row((sponsor_id, id)) is not none }
  }

  covered = news_to_cover(db, user, sponsor_id, ticked)
  letter_id = history.add(edit db, edit tx, sponsor_id, :letter(Letter { channel, covered }), note)
  for id in ticked { db.told.put((sponsor_id, id), letter_id) }
}

fn news_to_cover(db: State, user: User, sponsor_id: Text, ticked: [Text]) -> List<News> {
  name = access.sponsor(db, user, sponsor_id).name
  if ticked.is_empty() { fail calls.invalid("Tick what you told {name} about.") }
  if ticked.any(id => db.told.has((sponsor_id, id))) {
    fail calls.invalid(
      "Someone has just marked some of that as told, so nothing was saved. See {name}'s history."
    )
  }

  wanted = Set.of(ticked)
  tellable = story.for_sponsor(db, user, sponsor_id) + story.withdrawn(db, user, sponsor_id)
  covered = tellable.filter(item => wanted.has(item.id))
  if covered.size != wanted.size { fail calls.invalid("Some of that isn't news for {name}.") }
  covered
}
