// Recording that a mailing's letters were sent, or won't be. The sending happens outside the app.
import calls
import server/backend { Tx, User }
import server/private_rows { Private }
import ../share/events { Note }
import ../share/names
import ../share/news { Channel, Delivery }
import ./access
import ./book { Letter, Mailed, mailed_in, office }
import ./invariants
import ./letters
import ./state { State }

// `ticked` has sponsors' ids. Each letter covers what it held, whatever their story is by now.
export mutation mark_sent(
  user: User,
  edit db: State,
  edit tx: Tx,
  mailing_id: Text,
  ticked: List<Text>,
  channel: Channel,
  note: Note,
) {
  claim if succeeds { tells_what_was_held(old db, db, mailing_id, ticked) }
  claim if succeeds { settles(old db, db, mailing_id, ticked, :sent) }
  claim only_adds_history(old db, db)
  claim if invariants.told_matches_letters(old db) { invariants.told_matches_letters(db) }

  sponsor_ids = checked(db, user, mailing_id, ticked, channel)
  for done, sponsor_id in sponsor_ids {
    invariant only_adds_history(old db, db)
    invariant if invariants.told_matches_letters(old db) { invariants.told_matches_letters(db) }
    invariant tells_what_was_held(old db, db, mailing_id, sponsor_ids[..done])

    news = waiting_letter(db, user, sponsor_id, mailing_id).news
    covered = news.filter(item => not db.told.has((sponsor_id, item.id)))
    if covered.is_empty() { continue }
    _ = letters.record(edit db, edit tx, sponsor_id, Letter { channel, covered, mailing_id }, note)
  }

  settle(edit db, user, mailing_id, sponsor_ids, :sent)
}

// All that these sponsors' letters held is told, and nothing else is, for them or for anyone. What
// was already told is left as it was.
spec fn tells_what_was_held(
  before: State,
  after: State,
  mailing_id: Text,
  sponsor_ids: [Text],
) -> Bool {
  every key: (Text, Text) {
    was_held = sponsor_ids.has(key.0)
      and mailed_in(before.mailed.row((key.0, mailing_id))) is some(letter)
      and letter.news.any(item => item.id == key.1)
    if before.told.row(key) is none {
      (after.told.row(key) is not none) == was_held
    } else {
      after.told.row(key) == before.told.row(key)
    }
  }
}

spec fn only_adds_history(before: State, after: State) -> Bool {
  every key: (Text, Text) {
    before.history.row(key) is none or identical(after.history.row(key), before.history.row(key))
  }
}

export mutation drop(user: User, edit db: State, mailing_id: Text, ticked: List<Text>) {
  // It changes no story.
  claim identical(db, State { ..old db, mailed: db.mailed })
  claim if succeeds { settles(old db, db, mailing_id, ticked, :dropped) }

  settle(edit db, user, mailing_id, checked(db, user, mailing_id, ticked, channel: none), :dropped)
}

// These sponsors' letters were waiting, and now have that delivery. No other letter has changed.
spec fn settles(
  before: State,
  after: State,
  mailing_id: Text,
  sponsor_ids: [Text],
  delivery: Delivery,
) -> Bool {
  every key: (Text, Text) {
    if key.1 == mailing_id and sponsor_ids.has(key.0) {
      mailed_in(before.mailed.row(key)) is some(letter)
        and letter.delivery is :waiting
        and mailed_in(after.mailed.row(key)) == Mailed { ..letter, delivery }
    } else {
      identical(after.mailed.row(key), before.mailed.row(key))
    }
  }
}

fn settle(edit db: State, user: User, mailing_id: Text, sponsor_ids: [Text], delivery: Delivery) {
  proved require delivery is not :waiting
  claim if succeeds { settles(old db, db, mailing_id, sponsor_ids, delivery) }

  for done, sponsor_id in sponsor_ids {
    invariant settles(old db, db, mailing_id, sponsor_ids[..done], delivery)

    letter = waiting_letter(db, user, sponsor_id, mailing_id)
    db.mailed.put((sponsor_id, mailing_id), Private(office, Mailed { ..letter, delivery }))
  }
}

fn waiting_letter(db: State, user: User, sponsor_id: Text, mailing_id: Text) -> Mailed {
  letter = access.mailed(db, user, sponsor_id, mailing_id) else panic("each tick was checked")
  if letter.delivery is not :waiting { panic("each tick was checked, and comes once") }
  letter
}

// Gives each ticked sponsor once, if all have a letter waiting and can be reached by that channel.
// Otherwise it says who hasn't, or can't.
fn checked(
  db: State,
  user: User,
  mailing_id: Text,
  ticked: [Text],
  channel: Channel?,
) -> List<Text> {
  claim if succeeds {
    every id: Text { result.has(id) == ticked.has(id) }
  }

  _ = access.mailing(db, user, mailing_id)
  if ticked.is_empty() { fail calls.invalid("Tick at least one letter.") }

  sponsor_ids = Set.of(ticked).into_list()
  settled = sponsor_ids.filter(id => access.mailed(db, user, id, mailing_id)?.delivery != :waiting)
  unreachable = sponsor_ids.filter(id => {
    channel is some(way)
      and db.sponsors.has(id)
      and not access.sponsor(db, user, id).can_be_reached(way)
  })

  if settled.is_empty() and unreachable.is_empty() { return sponsor_ids }

  var why = "Nothing was saved."
  if not settled.is_empty() {
    why.add(" There's no longer a letter waiting for {names_of(db, user, settled)}.")
  }

  if not unreachable.is_empty() {
    why.add(
      " There's no {if channel == :email { "email" } else { "address" }} for {names_of(db, user, unreachable)}."
    )
  }

  fail calls.invalid(why)
}

fn names_of(db: State, user: User, sponsor_ids: [Text]) -> Text {
  names.listed(sponsor_ids.map(id => {
    if db.sponsors.has(id) { "{access.sponsor(db, user, id).name}" } else { "an erased sponsor" }
  }))
}
