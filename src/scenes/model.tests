// Plays made-up runs of work against the real server, and against a plain model of the book.
import server/scenarios
import ../../share/events { Kind }
import ../fieldwork { new_event, new_nest }
import ../history
import ../letters { tell }
import ../main { play }
import ../overview
import ../renewals { ask, seen_now }
import ../sponsors { cast, Cast, new_sponsor }

with scenarios

type Day = Int where 1 <= it <= 9
type Pick = Int where 0 <= it <= 3

type Work =
  | enter(kind: Kind, day: Day)
  | lose_another_nest
  | withdraw(Pick)
  | tell_ada(Pick)
  | undo_letter(Pick)
  | tell_bo_everything

// An entry at the nest that Ada and Bo share, and the letter that told Ada of it.
data Entry { id: Text, kind: Kind, day: Day, is_withdrawn: Bool = false, letter_id: Text? = none }

// She's owed a true entry that she hasn't heard, or a correction to a false one that she has.
fn Entry.is_owed(self) -> Bool { @is_withdrawn == (@letter_id is not none) }

test "Ada's story, her place in the list and her hold all match the model" (run: List<Work>) {
  set_time_limit(5m)
  play(() => {
    people = cast()
    (bo, b2) = (new_sponsor(people.sam, "Bo", people.a1), new_nest(people.fay, "B2"))
    var entries = List<Entry>()
    for number, work in run {
      perform(work, "Visit {number}", people, bo, b2, edit entries)
      compare(people, entries)
    }
  })
}

fn perform(work: Work, note: Str, people: Cast, bo: Str, b2: Str, edit entries: List<Entry>) {
  Cast { fay, sam, a1, ada } = people
  match work {
    :enter(kind, day) =>
      entries.push(Entry { id: new_event(fay, a1, kind, "2027-02-0{day}", 1, note), kind, day })
    :lose_another_nest => _ = new_event(fay, b2, :nest_lost, "2027-02-01", 1, note)
    :withdraw(i) if i < entries.size and not entries[i].is_withdrawn => {
      fay.send(Server.fieldwork.withdraw(entries[i].id, "Wrong"))
      entries[i].is_withdrawn = true
    }
    :tell_ada(i) if i < entries.size and entries[i].letter_id is none => {
      tell(sam, ada, [entries[i].id])
      entries[i].letter_id = sam.send(Server.history.of_sponsor(ada))[0].id
    }
    :undo_letter(i) if i < entries.size => {
      if entries[i].letter_id.take() is some(id) { sam.send(Server.letters.undo(ada, id)) }
    }
    :tell_bo_everything => {
      ids = sam.send(Server.letters.story_for(bo)).untold.map(item => item.id)
      if not ids.is_empty() { tell(sam, bo, ids) }
    }
    else => {}
  }
}

fn compare(people: Cast, entries: [Entry]) {
  Cast { sam, ada, .. } = people
  owed = entries.filter(it => it.is_owed())
  story = sam.send(Server.letters.story_for(ada)).untold
  expect story.map(it => (Int(it.report.date.day), Int(it.report.kind), it.correction is none))
    == owed.map(it => (Int(it.day), Int(it.kind), not it.is_withdrawn)).sorted()

  has_loss = owed.any(it => not it.is_withdrawn and it.kind.name.ends_with("lost"))
  at_the_top = sam.send(Server.overview.everyone()).filter(it => it.urgency is :loss)
  expect at_the_top.any(it => it.id == ada) == has_loss
  expect (ask(sam, ada) fails _) == has_loss
  if not has_loss { sam.send(Server.renewals.cancel_request(seen_now(sam, ada))) }
}
