// Plays made-up runs of work against the real server, and against a plain model of the book.
import calls { Edit, Seen }
import time
import server/scenarios { TestClient, wait }
import ../../share/events { Kind, Report }
import ../../share/news { News }
import ../../share/wording
import ../account { signed_in }
import ../amendments
import ../book { Contact, Term }
import ../fieldwork
import ../helpers/casts { fay_and_sam }
import ../helpers/field_work { fix_typo, new_nest }
import ../helpers/office_work { newest_line, seen_now, story_of, tell }
import ../history
import ../letters
import ../mailings
import ../main { play }
import ../outbox
import ../overview
import ../renewals
import ../sending
import ../sponsors
import ../sponsorships
import ./plain_book { Entry, Envelope, Letter, Nest, Notes, Pledge, Sponsor }

with scenarios

type Who = ada | bo

// These are on both sides of a sponsorship's start and end, and of the 90 days before it starts.
table Age      | days: Int {
  today        | 0
  yesterday    | 1
  earlier      | 2
  last_quarter | 91
  long_ago     | 92
}

// Which entry, letter or mailing, counting back from the newest, and around again.
type Pick = Int where 0 <= it <= 5

type Work =
  | enter(Nest, Kind, Age)
  | fix(Pick)
  | withdraw(Pick)
  | correct(Pick, Kind, Age)
  | tell_one(Who, Pick)
  | tell_all(Who)
  | undo(Who, Pick)
  | waive(Who, Pick, by_admin: Bool)
  | sponsor(Who, Nest, Age)
  | amend(Who, Nest, Amendment)
  | renew(Who, Nest, Renewal)
  | prepare(Ticks)
  | settle(Pick, Ticks, is_sent: Bool)
  | next_day

type Amendment = end | resume | redate(Age) | remove(by_admin: Bool)
type Ticks = just(Who) | both
type Renewal = ask | cancel | pay

// The server's clients and ids, and the model of what it holds.
data World {
  fay: TestClient,
  sam: TestClient,
  admin: TestClient,
  nest_ids: List<Text>,
  sponsors: List<Sponsor> = [],
  log: List<Entry> = [],
  notes: Notes = Notes {},
  mailing_ids: List<Text> = [],
  today: Int = 0,
  step: Int = 0,
}

test "stories, the list and renewals all match the model" (run: List<Work>) {
  set_time_limit(5m)
  play_both(run)
}

// A short run seldom gets as far as a correction that's told and then undone.
test "they match over a long season too" (run: [Work; 60]) {
  set_time_limit(5m)
  play_both(run)
}

test "they match when a letter and its correction are undone in either order" {
  play_both([
    :enter(:a1, :nest_lost, :today),
    :tell_all(:ada),
    :withdraw(0),
    :tell_all(:ada),
    :undo(:ada, each(0, 1)),
    :tell_one(:ada, 0),
    :undo(:ada, 1),
    :undo(:ada, 2),
  ])
}

test "they match when a sponsorship changes under a letter and a correction" {
  play_both([
    :enter(:b2, :eggs_lost, :earlier),
    :enter(:b2, :eggs_laid, :earlier),
    :sponsor(:ada, :b2, :earlier),
    :tell_all(:ada),
    :renew(:ada, :a1, :ask),
    :correct(0, :chicks_hatched, :earlier),
    :amend(:ada, :b2, each(Amendment.end, :redate(:today), :remove(false))),
    :undo(:ada, 0),
    :sponsor(:ada, :b2, :earlier),
    :amend(:ada, :b2, :resume),
    :renew(:ada, :a1, :pay),
    :tell_all(:ada),
  ])
}

// A made-up run seldom undoes a letter about a loss that's no longer covered.
fn bounce(change: Amendment) -> List<Work> {
  [
    :sponsor(:ada, :b2, :today),
    :enter(:a1, :eggs_laid, :last_quarter),
    :enter(:a1, :nest_lost, :last_quarter),
    :tell_all(:ada),
    :amend(:ada, :a1, change),
    :undo(:ada, 0),
  ]
}

test "they match whatever comes before or after such a bounce" (
  first: [Work; 2],
  change: Amendment,
  rest: [Work; 8],
) {
  set_time_limit(5m)
  play_both(first[..] + bounce(change) + rest[..])
}

test "they match for any two things that are done about a bounced loss" {
  set_time_limit(5m)
  next: List<Work> = [
    :tell_one(:ada, 0),
    :undo(:ada, 0),
    :waive(:ada, 0, true),
    :withdraw(0),
    :correct(0, :eggs_lost, :last_quarter),
    :correct(0, :field_note, :last_quarter),
    :amend(:ada, :a1, :redate(:yesterday)),
    :amend(:ada, :a1, :redate(:today)),
    :amend(:ada, :a1, :remove(false)),
    :amend(:ada, :a1, :remove(true)),
  ]

  play_both(
    bounce(:redate(:today))
      + [next[each(0..next.size)], next[each(0..next.size)], :tell_one(:ada, 0), :undo(:ada, 0)]
  )
}

test "they match when a loss and its replacement are in two letters, undone in either order" {
  (first, second) = each((0, 1), (1, 0))
  play_both([
    :enter(:a1, :nest_lost, :today),
    :tell_all(:ada),
    :correct(0, :eggs_lost, :today),
    :tell_one(:ada, 0),
    :amend(:ada, :a1, :remove(false)),
    :undo(:ada, first),
    :waive(:ada, 0, each(true, false)),
    :correct(0, :chicks_lost, :today),
    :undo(:ada, second),
  ])
}

// A made-up run seldom has a letter waiting for long. These hold news, a loss and a correction.
test "they match whatever happens while letters wait, and after they're sent" (
  meanwhile: [Work; 5],
  later: [Work; 5],
) {
  set_time_limit(5m)
  first: List<Work> = [
    :enter(:a1, :chicks_hatched, :today),
    :tell_all(:ada),
    :correct(0, :eggs_laid, :today),
    :enter(:a1, :eggs_lost, :today),
    :prepare(:both),
  ]

  sending: List<Work> = [:settle(0, :just(:ada), true), :settle(0, :just(:bo), true)]
  play_both(first + meanwhile[..] + sending + later[..])
}

test "they match for any two things that are done while a bounced loss is in a waiting letter" {
  set_time_limit(5m)
  next: List<Work> = [
    :tell_one(:ada, 0),
    :undo(:ada, 0),
    :waive(:ada, 0, true),
    :withdraw(0),
    :correct(0, :eggs_lost, :last_quarter),
    :amend(:ada, :a1, :remove(true)),
  ]

  meanwhile: List<Work> = [
    :prepare(:just(:ada)),
    next[each(0..next.size)],
    next[each(0..next.size)],
  ]
  play_both(bounce(:redate(:today)) + meanwhile + [:settle(0, :just(:ada), true), :undo(:ada, 0)])
}

test "they match whenever a loss is fixed, on its way to being told and taken back" {
  set_time_limit(5m)
  var run = bounce(:redate(:today)) + [
    :prepare(:both),
    :tell_one(:ada, 0),
    :settle(0, :both, true),
    :withdraw(0),
    :tell_all(:bo),
  ]

  run.insert(each(3..=run.size), :fix(0))
  run.insert(each(3..=run.size), :fix(0))
  play_both(run)
}

// A made-up run seldom corrects one entry over and over while its first correction is untold.
test "they match along a chain of corrections of any kinds, whatever is done between them" (
  first: Kind,
  links: [(Kind, Age, Work); 4],
  ends_withdrawn: Bool,
) {
  set_time_limit(5m)
  var run: List<Work> = [:enter(:a1, first, :today), :tell_all(:ada), :tell_all(:bo)]
  for (kind, age, work) in links { run.append([:correct(0, kind, age), work]) }
  if ends_withdrawn { run.push(:withdraw(0)) }
  play_both(run)
}

test "they match however a corrected loss's replacement leaves the story, or comes back" {
  set_time_limit(5m)
  next: List<Work> = [
    :tell_one(:ada, 0),
    :undo(:ada, 0),
    :prepare(:just(:ada)),
    :fix(0),
    :correct(0, :adult_lost, :long_ago),
    :amend(:ada, :a1, :remove(true)),
  ]

  play_both([
    :enter(:a1, :nest_lost, :today),
    :tell_all(:ada),
    :correct(0, :eggs_lost, each(Age.today, Age.long_ago)),
    next[each(0..next.size)],
    next[each(0..next.size)],
  ])
}

// Ada and Bo both begin with nest a1.
fn play_both(run: [Work]) {
  play(() => {
    (fay, sam) = fay_and_sam()
    nest_ids = Nest.all.map(nest => new_nest(fay, nest.name))
    var world = World { fay, sam, admin: signed_in("admin"), nest_ids }
    for who in Who.all {
      pledge = world.new_pledge(:yesterday)
      adding = Server.sponsors.add(Contact { name: who.name }, world.nest_ids[0], term_of(pledge))
      var sponsor = Sponsor { id: world.sam.send(adding) }
      sponsor.pledges[:a1] = pledge
      world.sponsors.push(sponsor)
    }

    for work in run {
      wait(1s)
      world.step += 1
      world.perform(work)
      for sponsor in world.sponsors {
        world.compare_story(sponsor)
        world.compare_renewals(sponsor)
      }

      world.compare_list()
      world.compare_mailings()
    }
  })
}

// ## Doing the work in both
// Each step is sent even if the model refuses it, and the server has to agree.

fn World.perform(edit self, work: Work) {
  match work {
    :enter(nest, kind, age) => {
      entry = @new_entry(nest, kind, age)
      id = @fay.send(Server.fieldwork.enter(@nest_ids[Int(nest)], report_of(entry)))
      @log.push(Entry { ..entry, id })
    }
    :fix(pick) => {
      entry = @log[position(pick, @log.size) else return]
      (nest_id, note) = (@nest_ids[Int(entry.nest)], "Visit {entry.step}, fixed at step {@step}")
      if agrees(not entry.is_withdrawn, () => fix_typo(@fay, nest_id, entry.id, note)) {
        @notes.fixed[entry.id] = note
      }
    }
    :withdraw(pick) => {
      i = position(pick, @log.size) else return
      withdrawing = Server.fieldwork.withdraw(@log[i].id, @log[i].reason())
      _ = agrees(not @log[i].is_withdrawn, () => @fay.send(withdrawing))
      @log[i].is_withdrawn = true
    }
    :correct(pick, kind, age) => {
      i = position(pick, @log.size) else return
      var entry = Entry { ..@new_entry(@log[i].nest, kind, age), corrects: @log[i].id }
      correcting = Server.fieldwork.correct(@log[i].id, report_of(entry), @log[i].reason())
      if agrees(not @log[i].is_withdrawn, () => { entry.id = @fay.send(correcting) }) {
        @log[i].is_withdrawn = true
        for edit sponsor in @sponsors { sponsor.see_correction(entry) }
        @log.push(entry)
      }
    }
    :tell_one(who, pick) => @write_to(who, [copy @log[position(pick, @log.size) else return]])
    :tell_all(who) => @write_to(who, @sponsors[Int(who)].story(@log))
    :undo(who, pick) => {
      edit sponsor = @sponsors[Int(who)]
      i = position(pick, sponsor.letters.size) else return
      undoing = Server.letters.undo(sponsor.id, sponsor.letters[i].id)
      if agrees(not sponsor.letters[i].is_undone, () => @sam.send(undoing)) {
        sponsor.letters[i].undo(@log)
      }
    }
    :waive(who, pick, by_admin) => {
      entry = @log[position(pick, @log.size) else return]
      edit sponsor = @sponsors[Int(who)]
      staff = if by_admin { @admin } else { @sam }
      waiving = Server.amendments.waive(sponsor.id, entry.id, "Wrong nest")
      if agrees(by_admin and sponsor.waivable(@log).has(entry), () => staff.send(waiving)) {
        sponsor.waive(entry, @log)
      }
    }
    :sponsor(who, nest, age) => {
      pledge = @new_pledge(age)
      edit sponsor = @sponsors[Int(who)]
      adding = Server.sponsorships.add(sponsor.id, @nest_ids[Int(nest)], term_of(pledge))
      if agrees(not sponsor.pledges.has(nest), () => @sam.send(adding)) {
        sponsor.pledges[nest] = pledge
      }
    }
    :amend(who, nest, amendment) => @amend(who, nest, amendment)
    :renew(who, nest, renewal) => @renew(who, nest, renewal)
    :prepare(ticks) => @prepare(ticks)
    :settle(pick, ticks, is_sent) =>
      @settle(copy @mailing_ids[position(pick, @mailing_ids.size) else return], ticks, is_sent)
    :next_day => {
      wait(24h)
      @today += 1

      // They sign in each morning, since a long run outlasts a session.
      @fay = signed_in("fay")
      @sam = signed_in("sam")
      @admin = signed_in("admin")
    }
  }
}

// Ticks each entry, or its correction if that's owed.
fn World.write_to(edit self, who: Who, entries: [Entry]) {
  edit sponsor = @sponsors[Int(who)]
  corrected = entries.filter(it => it.is_withdrawn and sponsor.is_owed(it))
  told = entries.filter(it => not corrected.has(it)).map(it => it.id)
  correction_ids = story_of(@sam, sponsor.id).untold
    .filter(item => corrected.any(it => report_for(sponsor, it, @notes) == item.report))
    .map(item => item.id)

  shown = sponsor.story(@log) + sponsor.withdrawn(@log)
  is_fair = not entries.is_empty() and entries.all(it => shown.has(it))
  if agrees(is_fair, () => tell(@sam, sponsor.id, told + correction_ids)) {
    id = newest_line(@sam, sponsor.id).id
    sponsor.letters.push(Letter { id, told, corrected: corrected.map(it => it.id), notes: @notes })
  }
}

fn World.ids_of(self, ticks: Ticks) -> List<Text> {
  if ticks is :just(who) { [copy @sponsors[Int(who)].id] } else { @sponsors.map(it => it.id) }
}

fn World.prepare(edit self, ticks: Ticks) {
  chosen = @ids_of(ticks)
  written_to = @sponsors
    .filter(it => chosen.has(it.id) and not it.is_waiting() and not it.story(@log).is_empty())
    .map(it => it.id)

  var mailing_id = ""
  preparing = Server.mailings.prepare(chosen, "Step {@step}")
  if not agrees(not written_to.is_empty(), () => { mailing_id = @sam.send(preparing).id }) {
    return
  }

  @mailing_ids.push(mailing_id)
  for edit sponsor in @sponsors {
    if written_to.has(sponsor.id) {
      (holds, words) = (sponsor.story(@log), sponsor.words(@log, @notes))
      sponsor.envelopes.push(Envelope { mailing_id, holds, notes: @notes, words })
    }
  }
}

fn World.settle(edit self, mailing_id: Text, ticks: Ticks, is_sent: Bool) {
  ticked = @ids_of(ticks)
  are_waiting = @sponsors.filter(it => ticked.has(it.id)).all(sponsor => {
    sponsor.envelopes.any(it => it.mailing_id == mailing_id and it.delivery is :waiting)
  })

  settling = if is_sent {
    Server.sending.mark_sent(mailing_id, ticked, :phone, "")
  } else {
    Server.sending.drop(mailing_id, ticked)
  }

  if not agrees(are_waiting, () => @sam.send(settling)) { return }
  for edit sponsor in @sponsors {
    if not ticked.has(sponsor.id) { continue }
    last = sponsor.envelopes.size - 1
    sponsor.envelopes[last].delivery = if is_sent { :sent } else { :dropped }
    if is_sent and sponsor.letter_from(sponsor.envelopes[last]) is some(letter) {
      id = newest_line(@sam, sponsor.id).id
      sponsor.letters.push(Letter { ..letter, id })
    }
  }
}

fn World.amend(edit self, who: Who, nest: Nest, amendment: Amendment) {
  was = copy (@sponsors[Int(who)].pledges.get(nest) else return)
  seen = seen_now(@sam, @sponsors[Int(who)].id, @nest_ids[Int(nest)])
  edit sponsor = @sponsors[Int(who)]
  losses = sponsor.losses(@log).filter(it => it.nest == nest)
  match amendment {
    :end => if agrees(was.ended_on is none, () => @sam.send(Server.amendments.end(seen, ""))) {
      sponsor.pledges[nest] = Pledge { ..was, is_asked: false, ended_on: @today }
    }
    :resume => if agrees(
      was.ended_on is not none,
      () => @sam.send(Server.amendments.resume(seen)),
    ) {
      sponsor.pledges[nest] = Pledge { ..was, ended_on: none }
    }
    :redate(age) => {
      moved = Pledge { ..was, starts: @today - age.days }
      change = Edit.of(term_of(was), term_of(moved))
      redating = Server.amendments.correct_term(sponsor.id, seen.value.nest_id, change)
      leaves_out_loss = losses.any(it => was.takes_in(it) and not moved.takes_in(it))
      is_fair = moved.starts < moved.paid_until and not leaves_out_loss
      if agrees(is_fair, () => { _ = @sam.send(redating) }) { sponsor.pledges[nest] = moved }
    }
    :remove(by_admin) => {
      staff = if by_admin { @admin } else { @sam }
      if agrees(by_admin or losses.is_empty(), () => staff.send(Server.amendments.remove(seen))) {
        _ = sponsor.pledges.swap_remove(nest)
        for loss in losses { sponsor.let_off(loss, @log) }
      }
    }
  }
}

fn World.renew(edit self, who: Who, nest: Nest, renewal: Renewal) {
  was = copy (@sponsors[Int(who)].pledges.get(nest) else return)
  seen = seen_now(@sam, @sponsors[Int(who)].id, @nest_ids[Int(nest)])
  edit sponsor = @sponsors[Int(who)]
  match renewal {
    :ask => if agrees(
      sponsor.may_be_asked(was, @log),
      () => @sam.send(Server.renewals.open_request(seen)),
    ) {
      sponsor.pledges[nest] = Pledge { ..was, is_asked: true }
    }
    :cancel => if agrees(was.is_asked, () => @sam.send(Server.renewals.cancel_request(seen))) {
      sponsor.pledges[nest] = Pledge { ..was, is_asked: false }
    }
    :pay => {
      paid = Pledge { ..was, is_asked: false, paid_until: was.paid_until + 31 }
      paying = Server.renewals.record(seen, date_of(paid.paid_until), "")
      if agrees(was.ended_on is none, () => @sam.send(paying)) { sponsor.pledges[nest] = paid }
    }
  }
}

// Makes a call, expects it to succeed just if the model allows it, and returns whether it did. A
// refusal has to be the mutation's own, and not a broken rule or a panic.
fn agrees(is_allowed: Bool, call: fn() fails calls.CallError) -> Bool {
  if is_allowed {
    expect call() succeeds
  } else {
    expect call() fails e and e.kind is :invalid | :forbidden
  }

  is_allowed
}

// ## Comparing them

fn World.compare_story(self, sponsor: Sponsor) {
  (shown, owed) = (story_of(@sam, sponsor.id), sponsor.story(@log))
  expect shown.untold.map(it => (it.report.date, it.report.kind, it.correction is not none))
    == owed.map(it => (date_of(it.day), it.kind, it.is_withdrawn))

  // Entries that tie may come in any order, so their words are looked up.
  for entry in owed {
    item = shown.untold.first_where(it => it.report == report_for(sponsor, entry, @notes))
    expect item?.nest_code == entry.nest.name
    expect if entry.is_withdrawn {
      item?.correction == entry.latest_reason(@log)
    } else {
      item?.id == entry.id
    }

    // No letter takes a loss back and stops there, while the log has another in its place.
    ending = paragraph_on(item else panic("it's missing")).cut_text("Our log now says that on ").1
    expect ending.map(it => "On {it}") == sponsor.ending_for(entry, @log).map(sentence_on)
  }

  expect shown.withdrawn.map(it => it.id).sorted() == sponsor.withdrawn(@log).map(it => it.id)
  expect shown.waivable.sorted() == sponsor.waivable(@log).map(it => it.id).sorted()

  lines = @sam.send(Server.history.of_sponsor(sponsor.id)).reversed()
  expect lines.filter_map(it => if it.act is :letter(sent) { Int(sent.covered.size) } else { none })
    == sponsor.letters.map(it => it.told.size + it.corrected.size)
}

fn World.compare_renewals(self, sponsor: Sponsor) {
  shown = @sam.send(Server.sponsorships.of_sponsor(sponsor.id))
  expect shown.size == sponsor.pledges.size
  for card in shown {
    pledge = sponsor.pledges.get(Nest.from_name(card.nest.code) else panic("no such nest"))
      else panic("that nest isn't theirs")
    expect card.standing.term == term_of(pledge)
    expect card.stage == pledge.stage(@today, not sponsor.losses(@log).is_empty())
    expect card.may_ask == sponsor.may_be_asked(pledge, @log)

    // This tries the hold itself, and then puts things back.
    if agrees(card.may_ask, () => @sam.send(Server.renewals.open_request(Seen.of(card.standing)))) {
      @sam.send(Server.renewals.cancel_request(seen_now(@sam, sponsor.id, card.standing.nest_id)))
    }
  }
}

fn World.compare_list(self) {
  in_order = @sponsors.sorted_by(it => (Int(it.place(@log).0), it.place(@log).1))
  expect @sam.send(Server.overview.everyone()).map(it => (it.id, it.urgency, it.untold))
    == in_order.map(it => (it.id, it.place(@log).0, Int(it.story(@log).size)))
  expect @sam.send(Server.overview.count_with_losses())
    == @sponsors.count(it => not it.losses(@log).is_empty())
}

fn World.compare_mailings(self) {
  for id in @mailing_ids {
    expected = @sponsors.flat_map(sponsor => {
      sponsor.envelopes.filter(it => it.mailing_id == id).map(it => {
        flag = sponsor.flag_on(it, @log, @notes)
        (sponsor.id, it.holds.any(entry => entry.is_loss()), it.delivery, flag)
      })
    })

    shown = @sam.send(Server.outbox.one(id)).letters
    expect shown.map(it => (it.sponsor_id, it.holds_loss, it.delivery, it.freshness))
      == expected.sorted_by(it => not it.1)
  }
}

// ## From the model's terms to the server's

fn World.new_entry(self, nest: Nest, kind: Kind, age: Age) -> Entry {
  Entry { id: "", nest, kind, day: @today - age.days, step: @step }
}

fn World.new_pledge(self, age: Age) -> Pledge {
  Pledge { starts: @today - age.days, paid_until: @today + 30, step: @step }
}

fn position(pick: Pick, size: Int) -> Int? {
  if size == 0 { none } else { size - 1 - pick % size }
}

fn date_of(day: Int) -> time.Date {
  field_work.day("2027-03-01").plus_days(day) else panic("that isn't a date")
}

fn term_of(pledge: Pledge) -> Term {
  Term { starts: date_of(pledge.starts), paid_until: date_of(pledge.paid_until) }
}

fn report_of(entry: Entry) -> Report {
  Report { kind: entry.kind, date: date_of(entry.day), note: "Visit {entry.step}" }
}

fn report_for(sponsor: Sponsor, entry: Entry, notes: Notes) -> Report {
  Report { ..report_of(entry), note: sponsor.note_on(entry, notes) }
}

fn paragraph_on(item: News) -> Text { wording.draft("Ada", [item], "Sam").lines()[4] }

// How a letter would tell of this entry, if it had no note.
fn sentence_on(entry: Entry) -> Text {
  report = Report { kind: entry.kind, date: date_of(entry.day) }
  paragraph_on(News { id: entry.id, nest_code: entry.nest.name, report })
}
