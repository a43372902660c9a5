// What a correction says, given all that has become of the entry that was wrong.
import ../share/events { Report }
import ../share/news { Ending, News }
import ./log { Withdrawal }
import ./state { State }

// The withdrawal of the entry that replaced the one that `earlier` withdrew.
spec fn follower_of(db: State, earlier: Withdrawal) -> Withdrawal? {
  db.events.row(try earlier.replacement_id)?.withdrawal
}

// An entry's withdrawal, then that of its replacement, and so on. It ends, since a replacement is
// always a new entry.
pub fn chain(db: State, first: Withdrawal) -> List<Withdrawal> {
  claim result.size > 0 and result[0] == first
  claim every i in 1..result.size { follower_of(db, result[i - 1]) == result[i] }

  // It doesn't stop at a reason that the log has since taken back.
  claim follower_of(db, result[result.size - 1]) is none

  var found: List<Withdrawal> = [first]
  loop {
    replacement_id = found[found.size - 1].replacement_id else return found
    next = db.events.get(replacement_id)?.withdrawal else return found
    found.push(next)
  }
}

pub fn latest(db: State, first: Withdrawal) -> Withdrawal {
  // Both the code and its claims go by this, so nothing else would notice a slip in it.
  claim chain(db, first).has(result) and follower_of(db, result) is none

  chain(db, first).last() else panic("a chain has its first")
}

// The entry that replaced the withdrawn one, if that's a loss.
pub fn loss_in_place(db: State, withdrawal: Withdrawal) -> Ending? {
  // Both the code and its claims go by this, so nothing else would notice a slip in it.
  claim if withdrawal.replacement_id is some(id)
      and db.events.row(id)?.report is some(loss)
      and loss.kind.is_loss {
    result == Ending { kind: loss.kind, date: loss.date, count: loss.count }
  } else {
    result is none
  }

  Report { kind, date, count, .. } = try db.events.get(try withdrawal.replacement_id)?.report
  if kind.is_loss { Ending { kind, date, count } } else { none }
}

// How a correction reads at some time. `place` is how far along its chain its reason is.
pub data Version { place: Int, has_ending: Bool }

pub fn version_of(db: State, item: News) -> Version {
  Version { place: chain_for(db, item.id).size - 1, has_ending: item.ending is not none }
}

// Gives a correction the reason and the ending that it had when it was ticked. Those come from the
// log, so a caller can't put words of their own in a sponsor's history.
pub fn as_seen(db: State, item: News, versions_seen: Map<Text, Version>) -> News {
  // Both the code and its claims go by this, so nothing else would notice a slip in it.
  claim result == News { ..item, correction: result.correction, ending: result.ending }
  claim result == item
    or (item.correction is not none
      and versions_seen.get(item.id) is some(ticked)
      and chain_for(db, item.id).get(ticked.place) is some(then)
      and result.correction == then.reason
      and (result.ending is none or result.ending == loss_in_place(db, then)))

  if item.correction is none { return item }
  version = versions_seen.get(item.id) else return item
  links = chain_for(db, item.id)
  seen = links.get(version.place) else return item
  ending = if version.has_ending { loss_in_place(db, seen) } else { none }
  News { ..item, correction: seen.reason, ending }
}

// A correction has the id of its chain's first withdrawal.
fn chain_for(db: State, id: Text) -> List<Withdrawal> {
  wrong = db.events.all_with_key(it => it.withdrawal, id).values()
  chain(db, wrong.first()?.withdrawal else return [])
}
