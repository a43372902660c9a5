// Preparing letters to many sponsors at once. Nothing here tells anyone anything.
import calls
import server/backend { Tx, User }
import server/private_rows { Private }
import ../share/news { Delivery }
import ../share/wording
import ./access
import ./account
import ./book { Mailed, mailed_in, Mailing, office }
import ./log { Name }
import ./overview { Summary }
import ./state { stamp, State }
import ./story

pub type Audience = everyone | losses | nest(id: Text)

// Whom a new mailing could be for. That includes those who'd be left out for having a letter
// waiting, so that the page can say so.
export query audience(user: User, db: State, chosen: Audience) -> List<Summary> {
  with_news = overview.everyone(user, db).filter(it => it.untold > 0)
  match chosen {
    :everyone => with_news
    :losses => with_news.filter(it => it.urgency is :loss)
    :nest(id) => {
      owed = Set.of(
        overview.at_nest(user, db, id).filter(it => not it.untold.is_empty()).map(it => it.id)
      )
      with_news.filter(it => owed.has(it.id))
    }
  }
}

// `left_out` counts those who were chosen and got no letter.
pub data Prepared { id: Text, left_out: Int }

export mutation prepare(
  user: User,
  edit db: State,
  edit tx: Tx,
  sponsor_ids: List<Text>,
  name: Name,
) -> Prepared {
  // It tells nobody anything, and lifts no hold.
  claim identical(db, State { ..old db, mailings: db.mailings, mailed: db.mailed })

  // Each new letter is waiting, and holds the whole story of the sponsor whom it's for.
  claim if succeeds {
    every key: (Text, Text) {
      identical(db.mailed.row(key), (old db).mailed.row(key))
        or ((old db).mailed.row(key) is none
          and key.1 == result.id
          and sponsor_ids.has(key.0)
          and mailed_in(db.mailed.row(key)) is some(letter)
          and letter.delivery is :waiting
          and letter.news == story.for_sponsor(old db, user, key.0))
    }
  }

  access.permit(user, :keep_book)
  wanted = Set.of(sponsor_ids)
  chosen = db.sponsors.all().keys().filter(id => wanted.has(id))
  free = chosen.filter(id => access.waiting_in(db, user, id) is none)
  if free.is_empty() and not chosen.is_empty() {
    fail calls.invalid("Everyone that you chose already has a letter waiting.")
  }

  letters =
    free.map(id => (id, letter_to(db, user, id))).filter(((_, it)) => not it.news.is_empty())
  if letters.is_empty() {
    fail calls.invalid("There's nobody to write to, so no mailing was made.")
  }

  prove every id in free { sponsor_ids.has(id) }
  prove every letter in letters { free.has(letter.0) }
  id = tx.new_id()
  db.mailings.insert(id, Private(office, Mailing { name, prepared: stamp(tx) }))
  for (sponsor_id, letter) in letters {
    invariant every key: (Text, Text) {
      identical(db.mailed.row(key), (old db).mailed.row(key))
        or ((old db).mailed.row(key) is none
          and key.1 == id
          and mailed_in(db.mailed.row(key)) is some(added)
          and letters.has((key.0, added)))
    }

    db.mailed.insert((sponsor_id, id), Private(office, letter))
  }

  Prepared { id, left_out: wanted.size - letters.size }
}

fn letter_to(db: State, user: User, sponsor_id: Text) -> Mailed {
  claim if succeeds {
    result.delivery is :waiting and result.news == story.for_sponsor(db, user, sponsor_id)
  }

  news = story.for_sponsor(db, user, sponsor_id)
  (name, writer) = (access.sponsor(db, user, sponsor_id).name, account.name_of(db, user.id))
  Mailed { words: wording.draft(name, news, writer), news }
}

pub data ListedMailing {
  key id: Text,
  name: Text,
  by: Text,
  at: Moment,
  waiting: Int,
  sent: Int,
  dropped: Int,
}

// Gives the newest first.
export query list(user: User, db: State) -> List<ListedMailing> {
  access.mailings(db, user).reversed().map(((id, mailing)) => listed(db, id, mailing))
}

// The mailing in which a sponsor has a letter waiting.
export query waiting_for(user: User, db: State, sponsor_id: Text) -> ListedMailing? {
  id = try access.waiting_in(db, user, sponsor_id)
  listed(db, id, access.mailing(db, user, id))
}

pub fn listed(db: State, id: Text, mailing: Mailing) -> ListedMailing {
  ListedMailing {
    id,
    name: mailing.name,
    by: account.name_of(db, mailing.prepared.user_id),
    at: mailing.prepared.at,
    waiting: tally(db, id, :waiting),
    sent: tally(db, id, :sent),
    dropped: tally(db, id, :dropped),
  }
}

fn tally(db: State, id: Text, delivery: Delivery) -> Int {
  db.mailed.count_by(it => it.tally, (id, delivery.name))
}

export query words_of(user: User, db: State, id: Text, sponsor_id: Text) -> Text {
  access.mailed(db, user, sponsor_id, id)?.words
    else fail calls.not_found("There's no such letter.")
}
