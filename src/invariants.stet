// What each rule in `State.invariants` tests. These are true of all the saved rows, so each looks
// at a change from both sides: the row that refers to another, and the row that's referred to.
import server/private_rows { Private, Reader }
import ./book { office, Record, tells }
import ./state { State }

// `told` is just an index of the letters that haven't been undone.
pub spec fn told_matches_letters(db: State) -> Bool {
  every key: (Text, Text) {
    every letter_id: Text {
      (db.told.row(key) == letter_id) == tells(db.history.row((key.0, letter_id)), key.1)
    }
  }
}

pub proof fn a_new_book_is_valid() { claim told_matches_letters(State {}) }

pub fn told_rows_have_letters(before: State, after: State, reader: Reader) -> Bool {
  new_rows_have_letters = after.told.all_changes(before.told, ((sponsor_id, id), _, now) => {
    letter_id = now else return true
    ids_told_by(after.history.get((sponsor_id, letter_id)), reader).has(id)
  })

  no_row_is_left = after.history.all_changes(
    before.history,
    ((sponsor_id, letter_id), was, now) => {
      still_told = ids_told_by(now, reader)
      ids_told_by(was, reader)
        .all(id => after.told.get((sponsor_id, id)) != letter_id or still_told.has(id))
    },
  )

  new_rows_have_letters and no_row_is_left
}

pub fn letters_have_told_rows(before: State, after: State, reader: Reader) -> Bool {
  new_letters_have_rows = after.history.all_changes(
    before.history,
    ((sponsor_id, letter_id), _, now) => {
      ids_told_by(now, reader).all(id => after.told.get((sponsor_id, id)) == letter_id)
    },
  )

  no_letter_is_left = after.told.all_changes(before.told, ((sponsor_id, id), was, _) => {
    letter_id = was else return true
    not ids_told_by(after.history.get((sponsor_id, letter_id)), reader).has(id)
  })

  new_letters_have_rows and no_letter_is_left
}

fn ids_told_by(line: Private<Record>?, reader: Reader) -> List<Text> {
  claim if reader.owner == office {
    every id: Text { result.has(id) == tells(line, id) }
  }

  stored = line else return []
  record = stored.read(reader) else return []
  :letter(letter) = record.act else return []
  if letter.undone_by is none { letter.covered.map(item => item.id) } else { [] }
}

// No withdrawal has the id of an event or of another withdrawal. If one did, telling a sponsor of
// one would mark both as told.
pub spec fn news_ids_are_unique(db: State) -> Bool {
  every id: Text {
    if db.events.row(id)?.withdrawal is some(withdrawal) {
      db.events.row(withdrawal.id) is none
        and (every other: Text {
          other == id or db.events.row(other)?.withdrawal?.id != withdrawal.id
        })
    }
  }
}

pub fn withdrawals_have_own_ids(before: State, after: State) -> Bool {
  after.events.all_changes(before.events, (id, _, now) => {
    if after.events.count_by(it => it.withdrawal, id) > 0 { return false }
    withdrawal = now?.withdrawal else return true
    not after.events.has(withdrawal.id)
      and after.events.count_by(it => it.withdrawal, withdrawal.id) == 1
  })
}
