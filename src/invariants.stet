// What's true of all the saved rows, and how `State.invariants` checks it.
import server/private_rows { Reader }
import ./book { tells }
import ./state { State }
import ./untold

// `told` is just an index of the letters that haven't been undone.
pub spec fn told_matches_letters(db: State) -> Bool {
  every key: (Text, Text) {
    every letter_id: Text {
      (db.told.row(key) == letter_id) == tells(db.history.row((key.0, letter_id)), key.1)
    }
  }
}

pub proof fn a_new_book_is_valid() { claim told_matches_letters(State {}) }

// Checks that, for each sponsor whom a change touches. Looking up each told row's letter would
// read a long letter once for each thing in it.
pub fn told_follows_letters(before: State, after: State, reader: Reader) -> Bool {
  var touched = Set<Text>()
  _ = after.told.all_changes(before.told, ((sponsor_id, _), _, _) => {
    _ = touched.add(sponsor_id)
    true
  })

  _ = after.history.all_changes(before.history, ((sponsor_id, _), _, _) => {
    _ = touched.add(sponsor_id)
    true
  })

  touched.all(sponsor_id => {
    told = after.told.all().under(sponsor_id).map(row => (row.key().1, row.value()))
    told.sorted() == told_by_letters(after, sponsor_id, reader).sorted()
  })
}

// The id of each thing that a sponsor's letters have told them, with that letter's id.
fn told_by_letters(db: State, sponsor_id: Str, reader: Reader) -> List<(Text, Text)> {
  var told = List<(Text, Text)>()
  for ((_, letter_id), line) in db.history.all().under(sponsor_id).to_list() {
    record = line.read(reader) else continue
    if record.act is :letter(letter) and letter.undone_by is none {
      for item in letter.covered { told.push((item.id, letter_id)) }
    }
  }

  told
}

// No withdrawal has the id of an event or of another withdrawal. If one did, telling a sponsor of
// one would mark both as told.
pub spec fn news_ids_are_unique(db: State) -> Bool {
  every id: Text {
    if db.events.row(id)?.withdrawal is some(withdrawal) {
      db.events.row(withdrawal.id) is none
        and (every other: Text {
          other == id or db.events.row(other)?.withdrawal?.id != withdrawal.id
        })
    }
  }
}

pub fn withdrawals_have_own_ids(before: State, after: State) -> Bool {
  after.events.all_changes(before.events, (id, _, now) => {
    if after.events.count_by(it => it.withdrawal, id) > 0 { return false }
    withdrawal = now?.withdrawal else return true
    not after.events.has(withdrawal.id)
      and after.events.count_by(it => it.withdrawal, withdrawal.id) == 1
  })
}

// All but one of a loss's entries are withdrawn. Otherwise waiving one would waive another.
pub spec fn losses_stand_once(db: State) -> Bool {
  every id: Text {
    every other: Text {
      if untold.is_standing_loss(db, id) and untold.is_standing_entry_for(db, other, id) {
        other == id
      }
    }
  }
}

pub fn changed_losses_stand_once(before: State, after: State) -> Bool {
  after.events.all_changes(before.events, (id, _, now) => {
    loss_id = now?.loss_id(id) else return true
    untold.standing_entries(after, loss_id).size <= 1
  })
}
