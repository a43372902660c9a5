// The words of a piece of news can change while its story is open, but what's recorded as told is
// the words that were ticked. So the page notes each tick's Version, and sends that back. The words
// themselves come from the log, so a caller can't put their own in a sponsor's history.
import ../share/events { Report }
import ../share/news { News }
import ./corrections
import ./state { State }

// An entry's words go by how often its note had been fixed. A correction's go by the `place` in its
// chain that its reason came from, and whether it ended by naming a loss.
pub type Version = entry(fixes: Int) | correction(place: Int, has_ending: Bool)

// How each item reads now, by its id. This leaves out the entries that have never been fixed.
pub fn current(db: State, news: [News]) -> Map<Text, Version> {
  var by_id = Map<Text, Version>()
  for item in news {
    if item.correction is not none {
      place = corrections.chain_for(db, item.id).size - 1
      by_id[item.id] = :correction(place, has_ending: item.ending is not none)
    } else if db.events.get(item.id) is some(event) and not event.fixes.is_empty() {
      by_id[item.id] = :entry(fixes: event.fixes.size)
    }
  }

  by_id
}

// Gives an item the words that it had in that version. With none, it's left as it reads now.
pub fn as_ticked(db: State, item: News, version: Version?) -> News {
  // Both the code and its claims go by this, so nothing else would notice a slip in it.
  claim result == item
    or (version is some(:entry(count))
      and db.events.row(item.id)?.fixes.get(count) is some(fix)
      and result == News { ..item, report: Report { ..item.report, note: fix.was } })
    or (version is some(:correction(position, _))
      and item.correction is not none
      and corrections.chain_for(db, item.id).get(position) is some(then)
      and result == News { ..item, correction: then.reason, ending: result.ending }
      and (result.ending is none or result.ending == corrections.loss_in_place(db, then)))

  match version {
    none => item
    some(:entry(fixes)) => {
      event = db.events.get(item.id) else return item
      next_fix = event.fixes.get(fixes) else return item
      News { ..item, report: Report { ..item.report, note: next_fix.was } }
    }
    some(:correction(place, has_ending)) => {
      if item.correction is none { return item }
      links = corrections.chain_for(db, item.id)
      link = links.get(place) else return item
      ending = if has_ending { corrections.loss_in_place(db, link) } else { none }
      News { ..item, correction: link.reason, ending }
    }
  }
}
