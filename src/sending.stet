// Recording that a mailing's letters were sent, or won't be. The sending happens outside the app.
import calls
import server/backend { Tx, User }
import server/private_rows { Private }
import ../share/events { Note }
import ../share/names
import ../share/news { Channel }
import ./access
import ./book { Letter, Mailed, mailed_in, office }
import ./history
import ./state { State }

// `ticked` has sponsors' ids. Each letter covers what it held, whatever their story is by now.
export mutation mark_sent(
  user: User,
  edit db: State,
  edit tx: Tx,
  mailing_id: Text,
  ticked: List<Text>,
  channel: Channel,
  note: Note,
) {
  // All that a ticked letter held is told, and nothing else is, for them or for anyone.
  claim if succeeds {
    every key: (Text, Text) {
      if (old db).told.row(key) is none {
        (db.told.row(key) is not none)
          == (ticked.has(key.0) and holds(old db, key.0, mailing_id, key.1))
      } else {
        db.told.row(key) == (old db).told.row(key)
      }
    }
  }

  for sponsor_id in checked(db, user, mailing_id, ticked, channel) {
    letter = access.mailed(db, user, sponsor_id, mailing_id) else panic("it was just checked")
    db.mailed.put((sponsor_id, mailing_id), Private(office, Mailed { ..letter, delivery: :sent }))
    covered = letter.news.filter(item => not db.told.has((sponsor_id, item.id)))
    if covered.is_empty() { continue }
    letter_id = history.add(
      edit db,
      edit tx,
      sponsor_id,
      :letter(Letter { channel, covered, mailing_id }),
      note,
    )
    for item in covered { db.told.put((sponsor_id, item.id), letter_id) }
  }
}

spec fn holds(db: State, sponsor_id: Text, mailing_id: Text, news_id: Text) -> Bool {
  mailed_in(db.mailed.row((sponsor_id, mailing_id))) is some(letter)
    and letter.news.any(item => item.id == news_id)
}

export mutation drop(user: User, edit db: State, mailing_id: Text, ticked: List<Text>) {
  // It changes no story.
  claim identical(db, State { ..old db, mailed: db.mailed })

  for sponsor_id in checked(db, user, mailing_id, ticked, channel: none) {
    letter = access.mailed(db, user, sponsor_id, mailing_id) else panic("it was just checked")
    db.mailed.put((sponsor_id, mailing_id), Private(office, Mailed {
      ..letter,
      delivery: :dropped,
    }))
  }
}

// Gives each ticked sponsor once, if all have a letter waiting and can be reached by that channel.
// Otherwise it says who hasn't, or can't.
fn checked(
  db: State,
  user: User,
  mailing_id: Text,
  ticked: [Text],
  channel: Channel?,
) -> List<Text> {
  _ = access.mailing(db, user, mailing_id)
  if ticked.is_empty() { fail calls.invalid("Tick at least one letter.") }

  sponsor_ids = Set.of(ticked).into_list()
  settled = sponsor_ids.filter(id => access.mailed(db, user, id, mailing_id)?.delivery != :waiting)
  unreachable = sponsor_ids.filter(id => {
    channel is some(way)
      and db.sponsors.has(id)
      and not access.sponsor(db, user, id).can_be_reached(way)
  })

  if settled.is_empty() and unreachable.is_empty() { return sponsor_ids }

  var why = "Nothing was saved."
  if not settled.is_empty() {
    why.add(" There's no longer a letter waiting for {names_of(db, user, settled)}.")
  }

  if not unreachable.is_empty() {
    why.add(
      " There's no {if channel == :email { "email" } else { "address" }} for {names_of(db, user, unreachable)}."
    )
  }

  fail calls.invalid(why)
}

fn names_of(db: State, user: User, sponsor_ids: [Text]) -> Text {
  names.listed(sponsor_ids.map(id => {
    if db.sponsors.has(id) { "{access.sponsor(db, user, id).name}" } else { "an erased sponsor" }
  }))
}
