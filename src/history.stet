// What the team has done for each sponsor.
import server/backend { Tx, User }
import server/private_rows { Private }
import ../share/events { Note }
import ./access
import ./account
import ./book { Act, office, Record }
import ./state { stamp, State }

// Returns the new record's id.
pub fn add(edit db: State, edit tx: Tx, sponsor_id: Str, act: Act, note: Note = "") -> Text {
  id = tx.new_id()
  db.history.insert((sponsor_id, id), Private(office, Record { act, note, stamp: stamp(tx) }))
  id
}

// `nest_code` is empty for a letter or a waiver, whose news has its own. `mailing_name` is empty
// unless it's a letter from a mailing.
pub data Line {
  key id: Text,
  act: Act,
  nest_code: Text,
  mailing_name: Text,
  note: Text,
  by: Text,
  at: Moment,
}

// Gives the newest first.
export query of_sponsor(user: User, db: State, sponsor_id: Text) -> List<Line> {
  access.history_of(db, user, sponsor_id).reversed().map(((id, record)) => Line {
    id,
    act: record.act,
    nest_code: if record.act is :sponsorship(nest_id, _) {
      "{access.nest(db, user, nest_id, :read_log).code}"
    } else {
      ""
    },
    mailing_name: if record.act is :letter(letter) and letter.mailing_id is some(mailing_id) {
      "{access.mailing(db, user, mailing_id).name}"
    } else {
      ""
    },
    note: record.note,
    by: account.name_of(db, record.stamp.user_id),
    at: record.stamp.at,
  })
}
