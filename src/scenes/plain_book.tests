// A plain model of the book, written from NOTES.md. It calls none of the server's code, and keeps
// no `told` table: what a sponsor has heard is read from their letters.
import ../../share/events { Kind }
import ../../share/news { Delivery, Freshness, Urgency }
import ../../share/renewal_stage { RenewalStage }

pub type Nest = a1 | b2

// A day is counted from the scene's first, and `step` is how far into the run something was
// entered. `corrects` is the id of the entry that it replaced.
pub data Entry {
  id: Text,
  nest: Nest,
  kind: Kind,
  day: Int,
  step: Int,
  is_withdrawn: Bool = false,
  corrects: Text? = none,
}

fn Entry.is_about_loss(self) -> Bool { @kind.name.ends_with("lost") }

pub fn Entry.is_loss(self) -> Bool { not @is_withdrawn and @is_about_loss() }

// The ids of this loss and of each loss that it has taken the place of.
fn Entry.versions(self, log: [Entry]) -> List<Text> {
  if not @is_about_loss() { return [] }
  earlier = log.first_where(it => it.id == @corrects) else return [@id]
  earlier.versions(log) + [@id]
}

// This entry, the one that replaced it, the one that replaced that, and so on.
fn Entry.chain(self, log: [Entry]) -> List<Entry> {
  var chain: List<Entry> = [self]
  for entry in log {
    if entry.corrects == chain.last()?.id { chain.push(entry) }
  }

  chain
}

// The reason for the last thing in this entry's chain to be found wrong.
pub fn Entry.latest_reason(self, log: [Entry]) -> Text? {
  @chain(log).last_where(it => it.is_withdrawn).map(it => it.reason())
}

pub fn Entry.reason(self) -> Text { "Visit {@step} was wrong" }

pub data Pledge {
  starts: Int,
  paid_until: Int,
  step: Int,
  is_asked: Bool = false,
  ended_on: Int? = none,
}

pub fn Pledge.takes_in(self, entry: Entry) -> Bool {
  if @ended_on is some(last_day) and entry.day > last_day { return false }
  if entry.day >= @starts { return true }
  entry.day >= @starts - 90 and (entry.is_about_loss() or entry.step > @step)
}

// How the notes read at some time. They're apart from the entries, since a fix makes no new news.
pub data Notes { fixed: Map<Text, Text> = Map() }

pub fn Notes.on(self, entry: Entry) -> Text { @fixed.get(entry.id) else "Visit {entry.step}" }

// Each list holds entries' ids. `still_owed` has every version of the losses that it brought back
// when it was undone, and `waived` those of the losses that were waived after it was sent.
pub data Letter {
  id: Text,
  told: List<Text>,
  corrected: List<Text>,
  notes: Notes,
  is_undone: Bool = false,
  still_owed: List<Text> = [],
  waived: List<Text> = [],
}

pub fn Letter.undo(edit self, log: [Entry]) {
  @is_undone = true
  @still_owed = log
    .filter(
      it => it.is_loss() and it.versions(log).any(id => @told.has(id) and not @waived.has(id))
    )
    .flat_map(it => it.versions(log))
}

// A letter in a mailing. It holds their story as it was, in which a withdrawn entry is a
// correction.
pub data Envelope {
  mailing_id: Text,
  holds: List<Entry>,
  notes: Notes,
  words: List<Words>,
  delivery: Delivery = :waiting,
}

// What can change about one thing in a story. `ending` is a loss's kind and day.
pub data Words { note: Text, reason: Text?, ending: (Kind, Int)? }

pub data Sponsor {
  id: Text,
  pledges: Map<Nest, Pledge> = Map(),
  letters: List<Letter> = [],
  envelopes: List<Envelope> = [],
}

fn Sponsor.has_heard(self, entry: Entry) -> Bool {
  @letters.any(it => not it.is_undone and it.told.has(entry.id))
}

fn Sponsor.is_covered_for(self, entry: Entry) -> Bool {
  @pledges.get(entry.nest) is some(pledge) and pledge.takes_in(entry)
}

fn Sponsor.is_new(self, entry: Entry) -> Bool {
  not @has_heard(entry)
    and (@is_covered_for(entry) or @letters.any(it => it.still_owed.has(entry.id)))
}

// A loss that corrects one from an undone letter is owed in its place.
pub fn Sponsor.see_correction(edit self, entry: Entry) {
  for edit letter in @letters {
    if entry.is_loss() and letter.still_owed.any(id => id == entry.corrects) {
      letter.still_owed.push(entry.id)
    }
  }
}

pub fn Sponsor.waive(edit self, entry: Entry, log: [Entry]) {
  @let_off(entry, log)
  for edit letter in @letters { letter.waived.append(entry.versions(log)) }
}

// No letter that has been undone so far makes this entry owed any longer.
pub fn Sponsor.let_off(edit self, entry: Entry, log: [Entry]) {
  for edit letter in @letters {
    letter.still_owed.retain(id => not entry.versions(log).has(id))
  }
}

// They're owed a true entry that they haven't heard, or a correction to a false one that they have.
pub fn Sponsor.is_owed(self, entry: Entry) -> Bool {
  if not entry.is_withdrawn { return @is_new(entry) }
  @has_heard(entry) and not @has_had_correction(entry)
}

fn Sponsor.has_had_correction(self, entry: Entry) -> Bool {
  @letters.any(it => not it.is_undone and it.corrected.has(entry.id))
}

pub fn Sponsor.story(self, log: [Entry]) -> List<Entry> {
  log.filter(it => @is_owed(it)).sorted_by(it => (it.day, Int(it.kind), not it.is_withdrawn))
}

// News has its note as it reads now, and a correction has what they were told.
pub fn Sponsor.note_on(self, entry: Entry, now: Notes) -> Text {
  heard = @letters.first_where(it => not it.is_undone and it.told.has(entry.id))
  if heard is some(letter) { letter.notes.on(entry) } else { now.on(entry) }
}

// The loss that stands at the end of this entry's chain, if their story won't tell them of it.
pub fn Sponsor.ending_for(self, entry: Entry, log: [Entry]) -> Entry? {
  last = try entry.chain(log).last()
  if last.is_loss() and not @story(log).has(last) { last } else { none }
}

pub fn Sponsor.words(self, log: [Entry], now: Notes) -> List<Words> {
  @story(log).map(entry => Words {
    note: @note_on(entry, now),
    reason: entry.latest_reason(log),
    ending: @ending_for(entry, log).map(it => (it.kind, it.day)),
  })
}

// What someone may have written about just before it was withdrawn.
pub fn Sponsor.withdrawn(self, log: [Entry]) -> List<Entry> {
  log.filter(it => it.is_withdrawn and @is_new(it))
}

pub fn Sponsor.losses(self, log: [Entry]) -> List<Entry> { @story(log).filter(it => it.is_loss()) }

pub fn Sponsor.waivable(self, log: [Entry]) -> List<Entry> {
  @losses(log).filter(it => not @is_covered_for(it))
}

// Their group in the list, and the day of their oldest news of that kind.
pub fn Sponsor.place(self, log: [Entry]) -> (Urgency, Int) {
  story = @story(log)
  if story.first_where(it => it.is_loss()) is some(loss) { return (:loss, loss.day) }
  if story.first_where(it => it.is_withdrawn) is some(wrong) { return (:correction, wrong.day) }
  if story.first() is some(oldest) { (:news, oldest.day) } else { (:up_to_date, 0) }
}

pub fn Pledge.stage(self, today: Int, is_held: Bool) -> RenewalStage {
  if @ended_on is not none { return :ended }
  if @is_asked {
    return if is_held { :asked_and_held } else { :asked }
  }

  if @paid_until - today > 60 { return :paid_up }
  if is_held { :held } else { :ready }
}

pub fn Sponsor.may_be_asked(self, pledge: Pledge, log: [Entry]) -> Bool {
  pledge.ended_on is none and not pledge.is_asked and @losses(log).is_empty()
}

pub fn Sponsor.is_waiting(self) -> Bool { @envelopes.any(it => it.delivery is :waiting) }

// The line of history that sending this would add, if it holds anything that they haven't heard.
pub fn Sponsor.letter_from(self, envelope: Envelope) -> Letter? {
  told = envelope.holds.filter(it => not it.is_withdrawn and not @has_heard(it))
  corrected = envelope.holds.filter(it => it.is_withdrawn and not @has_had_correction(it))
  if told.is_empty() and corrected.is_empty() { return none }
  Letter {
    id: "",
    told: told.map(it => it.id),
    corrected: corrected.map(it => it.id),
    notes: envelope.notes,
  }
}

pub fn Sponsor.flag_on(self, envelope: Envelope, log: [Entry], now: Notes) -> Freshness {
  if envelope.delivery is not :waiting { return :fresh }
  if @story(log) == envelope.holds and @words(log, now) == envelope.words { return :fresh }
  if @losses(log).all(it => envelope.holds.has(it)) { :out_of_date } else { :missing_loss }
}
