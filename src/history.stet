// What the team has done for each sponsor.
import server/backend { Tx }
import server/private_rows { Private }
import ../share/events { Note }
import ./book { Act, office, Record }
import ./state { stamp, State }

// Returns the new record's id.
pub fn add(edit db: State, edit tx: Tx, sponsor_id: Str, act: Act, note: Note = "") -> Text {
  id = tx.new_id()
  db.history.insert((sponsor_id, id), Private(office, Record { act, note, stamp: stamp(tx) }))
  id
}
