// What a correction says, given all that has become of the entry that was wrong.
import ./log { Withdrawal }
import ./state { State }

// The withdrawal of the entry that replaced the one that `earlier` withdrew.
spec fn follower_of(db: State, earlier: Withdrawal) -> Withdrawal? {
  db.events.row(try earlier.replacement_id)?.withdrawal
}

// An entry's withdrawal, then that of its replacement, and so on. It ends, since a replacement is
// always a new entry.
pub fn chain(db: State, first: Withdrawal) -> List<Withdrawal> {
  claim result.size > 0 and result[0] == first
  claim every i in 1..result.size { follower_of(db, result[i - 1]) == result[i] }

  // It doesn't stop at a reason that the log has since taken back.
  claim follower_of(db, result[result.size - 1]) is none

  var found: List<Withdrawal> = [first]
  loop {
    replacement_id = found[found.size - 1].replacement_id else return found
    next = db.events.get(replacement_id)?.withdrawal else return found
    found.push(next)
  }
}

pub fn latest(db: State, first: Withdrawal) -> Withdrawal {
  chain(db, first).last() else panic("a chain has its first")
}
