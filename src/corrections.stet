// What a correction says, given all that has become of the entry that was wrong.
import ../share/events { Report }
import ../share/news { Ending }
import ./log { Withdrawal }
import ./state { State }

// The withdrawal of the entry that replaced the one that `earlier` withdrew.
spec fn follower_of(db: State, earlier: Withdrawal) -> Withdrawal? {
  db.events.row(try earlier.replacement_id)?.withdrawal
}

// An entry's withdrawal, then that of its replacement, and so on. It ends, since a replacement is
// always a new entry.
pub fn chain(db: State, first: Withdrawal) -> List<Withdrawal> {
  claim result.size > 0 and result[0] == first
  claim every i in 1..result.size { follower_of(db, result[i - 1]) == result[i] }

  // It doesn't stop at a reason that the log has since taken back.
  claim follower_of(db, result[result.size - 1]) is none

  var found: List<Withdrawal> = [first]
  loop {
    replacement_id = found[found.size - 1].replacement_id else return found
    next = db.events.get(replacement_id)?.withdrawal else return found
    found.push(next)
  }
}

pub fn latest(db: State, first: Withdrawal) -> Withdrawal {
  // Both the code and its claims go by this, so nothing else would notice a slip in it.
  claim chain(db, first).has(result) and follower_of(db, result) is none

  chain(db, first).last() else panic("a chain has its first")
}

// The entry that replaced the withdrawn one, if that's a loss.
pub fn loss_in_place(db: State, withdrawal: Withdrawal) -> Ending? {
  // Both the code and its claims go by this, so nothing else would notice a slip in it.
  claim if withdrawal.replacement_id is some(id)
      and db.events.row(id)?.report is some(loss)
      and loss.kind.is_loss {
    result == Ending { kind: loss.kind, date: loss.date, count: loss.count }
  } else {
    result is none
  }

  Report { kind, date, count, .. } = try db.events.get(try withdrawal.replacement_id)?.report
  if kind.is_loss { Ending { kind, date, count } } else { none }
}

// A correction has the id of its chain's first withdrawal.
pub fn chain_for(db: State, id: Text) -> List<Withdrawal> {
  wrong = db.events.all_with_key(it => it.withdrawal, id).values()
  chain(db, wrong.first()?.withdrawal else return [])
}
