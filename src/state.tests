// These tests break each rule on purpose. The mutations never do, so nothing else would notice if
// one were weakened or removed.
import ../share/events { Kind }
import ../share/news { Delivery, News }
import ./book { Contact, Letter }
import ./helpers/field_work { day, found }
import ./helpers/office_work { term }
import ./log { Fix, NestDetails, Withdrawal }

fn stamped(date: Str) -> Stamp { Stamp { user_id: "someone", at: day(date).start_of_day() } }

fn nest_called(code: Str) -> Nest { Nest { details: NestDetails { code, area: "Cove" } } }

fn event_at(nest_id: Str, kind: Kind, date: Str) -> Event {
  Event { nest_id, report: found(kind, date), entered: stamped(date) }
}

fn news_of(db: State, id: Str) -> News {
  News {
    id,
    nest_code: "A1",
    report: db.events.get(id)?.report else panic("there's no such event"),
  }
}

fn letter_about(item: News, undone_by: Text? = none) -> Private<Record> {
  letter = Letter { channel: :email, covered: [item], undone_by }
  Private(office, Record { act: :letter(letter), note: "", stamp: stamped("2027-03-01") })
}

fn tell_ada(edit db: State, letter_id: Str, item: News) {
  db.history.put(("ada", letter_id), letter_about(item))
  db.told.put(("ada", item.id), letter_id)
}

fn mailing_called(name: Str) -> Private<Mailing> {
  Private(office, Mailing { name, prepared: stamped("2027-03-01") })
}

fn mailed_about(
  item: News,
  delivery: Delivery = :waiting,
  words: Str = "Dear Ada",
) -> Private<Mailed> {
  Private(office, Mailed { words, news: [item], delivery })
}

// Ada sponsors nest A1. She has been told of its egg, but not that it was lost. An entry about
// a chick has been withdrawn. Of two mailings about the loss, one is waiting and one was dropped.
fn sample_state() -> State {
  var sample = State {}
  sample.nests.insert("a1", nest_called("A1"))
  sample.events.insert("loss", event_at("a1", :nest_lost, "2027-02-01"))
  sample.sponsors.insert("ada", Private(office, Sponsor { contact: Contact { name: "Ada" } }))
  sample.sponsorships.insert(("ada", "a1"), Sponsorship {
    term: term(),
    entered_at: stamped("2026-10-01").at,
  })

  sample.events.insert("egg", event_at("a1", :eggs_laid, "2027-01-05"))
  sample.events.insert("chick", event_at("a1", :chicks_hatched, "2027-01-20"))
  withdraw(edit sample, "chick", "not a chick")
  tell_ada(edit sample, "first", news_of(sample, "egg"))
  bounced = letter_about(news_of(sample, "loss"), undone_by: "Sam")
  sample.history.insert(("ada", "bounced"), bounced)
  sample.bounced.insert(("ada", "loss"), "bounced")
  sample.mailings.insert("summer", mailing_called("Summer"))
  sample.mailed.insert(("ada", "summer"), mailed_about(news_of(sample, "loss")))
  sample.mailings.insert("spring", mailing_called("Spring"))
  sample.mailed.insert(("ada", "spring"), mailed_about(news_of(sample, "loss"), :dropped))
  sample
}

// Returns the name of the rule that refuses this edit of the sample, if one does.
fn broken_by(role: Role, user_id: Str = "someone", make_edit: fn(edit State)) -> Text? {
  before = sample_state()
  var after = copy before
  var tx = saved_state.fake_tx(user_id, day("2027-03-01").start_of_day(), role.rank)
  make_edit(edit after)
  saved_state.run_rules(before, after, edit tx)
  tx.broken_rule.map(rule => "{rule.text()}")
}

test "only an admin names people" {
  expect broken_by(:admin, db => db.names.put("ann", "Ann")) is none
  expect broken_by(each(Role.field, Role.supporter), db => db.names.put("ann", "Ann"))
    == "only an admin names people"
}

test "only field staff and admins change the nest log" {
  (nest, rule) = (nest_called("B2"), "only field staff and admins change the nest log")
  expect broken_by(each(Role.field, Role.admin), db => db.nests.put("b2", nest)) is none
  expect broken_by(:supporter, db => db.nests.put(each("a1", "b2"), nest)) == rule
  expect broken_by(:field, user_id: "", db => db.nests.put("b2", nest)) == rule
}

fn withdraw(edit db: State, event_id: Str, id: Str) {
  withdrawal = Withdrawal { id, reason: "Wrong nest", stamp: stamped("2027-03-01") }
  _ = db.events.update(event_id, event => { event.withdrawal = withdrawal })
}

fn withdraw_loss(edit db: State) { withdraw(edit db, "loss", "oops") }

test "an event can be withdrawn by field staff, but is never rewritten or deleted" {
  rule = "an event is never deleted, and only a fix rewrites its note"
  expect broken_by(:field, withdraw_loss) is none
  expect broken_by(:supporter, withdraw_loss) == "only field staff and admins change the nest log"
  expect broken_by(:admin, db => db.events.remove("loss")) == rule
  expect broken_by(:admin, db => withdraw(edit db, "chick", "again")) == rule
  expect broken_by(:admin, db => db.events.put("loss", event_at("a1", :eggs_laid, "2027-02-01")))
    == rule
}

fn fix_note(edit db: State, event_id: Str, also: fn(edit Event)) {
  _ = db.events.update(event_id, event => {
    event.fixes.push(Fix { was: event.report.note, stamp: stamped("2027-03-01") })
    event.report.note = "Flooded"
    also(edit event)
  })
}

test "a fix changes only the note of an entry that stands, and keeps its earlier words" {
  rule = "an event is never deleted, and only a fix rewrites its note"
  expect broken_by(:field, db => fix_note(edit db, "egg", _ => {})) is none
  expect broken_by(:supporter, db => fix_note(edit db, "egg", _ => {}))
    == "only field staff and admins change the nest log"
  expect broken_by(:admin, db => fix_note(edit db, "chick", _ => {})) == rule
  expect broken_by(:admin, db => fix_note(edit db, "egg", event => match each(0..=8) {
    0 => event.report.kind = :eggs_lost
    1 => event.report.date = day("2027-01-06")
    2 => event.report.count = 2
    3 => event.nest_id = "b2"
    4 => event.entered = stamped("2027-03-01")
    5 => event.first_id = "loss"
    6 => event.fixes.clear()
    7 => event.fixes[0].was = "Not what it said"
    else => event.fixes.push(copy event.fixes[0])
  })) == rule
}

test "a nest is never deleted" {
  expect broken_by(:admin, db => db.nests.remove("a1")) == "a nest is never deleted"
}

test "a sponsor's history is never rewritten" {
  rule = "a sponsor's history is never rewritten"
  expect broken_by(:admin, db => {
    db.told.remove(("ada", "egg"))
    tell_ada(edit db, "first", news_of(db, "loss"))
  }) == rule

  expect broken_by(:admin, db => tell_ada(edit db, "bounced", news_of(db, "loss"))) == rule
  expect broken_by(:admin, db => db.history.remove(("ada", "bounced"))) == rule
}

test "no event is dated in the future" {
  expect broken_by(:field, db => db.events.put("new", event_at("a1", :eggs_laid, "2027-03-01")))
    is none
  expect broken_by(:field, db => db.events.put("new", event_at("a1", :eggs_laid, "2027-03-02")))
    == "no event is dated in the future"
}

test "only supporter staff and admins change the book" {
  rule = "only supporter staff and admins change the book"
  renamed = Private(office, Sponsor { contact: Contact { name: "Ava" } })
  expect broken_by(each(Role.supporter, Role.admin), db => db.sponsors.put("ada", renamed)) is none
  expect broken_by(:field, db => db.sponsors.put("ada", renamed)) == rule
  expect broken_by(:field, db => db.sponsorships.remove(("ada", "a1"))) == rule
  expect broken_by(:field, db => db.told.put(("ada", "loss"), "first")) == rule
  expect broken_by(:field, db => db.mailings.put("fall", mailing_called("Fall"))) == rule
  expect broken_by(:field, db => db.mailed.put(("bo", "summer"), mailed_about(news_of(db, "egg"))))
    == rule
  expect broken_by(:field, db => db.bounced.put(("bo", "loss"), "first")) == rule
  expect broken_by(
    :field,
    db => db.history.put(("ada", "second"), letter_about(news_of(db, "loss"))),
  ) == rule
}

fn ask_ada(edit db: State) {
  _ = db.sponsorships.update(("ada", "a1"), it => { it.status = :asked(stamped("2027-03-01").at) })
}

test "nobody is asked to renew while a loss is untold" {
  expect broken_by(:admin, ask_ada) == "nobody is asked to renew while a loss is untold"
  expect broken_by(:admin, db => {
    tell_ada(edit db, "second", news_of(db, "loss"))
    ask_ada(edit db)
  }) is none

  expect broken_by(:admin, db => {
    withdraw_loss(edit db)
    ask_ada(edit db)
  }) is none
}

test "changing a sponsorship never hides an untold loss" {
  expect broken_by(:admin, db => {
    _ = db.sponsorships.update(("ada", "a1"), it => {
      it.status = :ended(stamped("2027-01-01").at)
    })
  }) == "changing a sponsorship never hides an untold loss"
}

test "only an admin erases a sponsor, or removes a sponsorship with an untold loss" {
  expect broken_by(:admin, db => db.sponsorships.remove(("ada", "a1"))) is none
  expect broken_by(:supporter, db => db.sponsorships.remove(("ada", "a1")))
    == "only an admin removes a sponsorship with an untold loss"
  expect broken_by(:supporter, db => db.sponsors.remove("ada")) == "only an admin erases a sponsor"
}

test "only an admin clears a loss from an undone letter" {
  expect broken_by(:admin, db => db.bounced.remove(("ada", "loss"))) is none
  expect broken_by(:supporter, db => db.bounced.remove(("ada", "loss")))
    == "only an admin clears a loss from an undone letter"
}

test "nothing is told without a letter that covered it and wasn't undone" {
  rule = "what's told is what letters covered, unless they were undone"
  expect broken_by(:admin, db => db.told.put(("ada", "loss"), each("first", "no such letter")))
    == rule
  expect broken_by(:admin, db => db.told.put(("bo", "egg"), "first")) == rule
  expect broken_by(:admin, strike_out_letter) == rule
}

fn strike_out_letter(edit db: State) {
  db.history.put(("ada", "first"), letter_about(news_of(db, "egg"), undone_by: "Sam"))
}

test "what a letter covered stays told until it's undone" {
  rule = "what's told is what letters covered, unless they were undone"
  expect broken_by(:admin, db => db.told.remove(("ada", "egg"))) == rule
  expect broken_by(
    :admin,
    db => db.history.put(("ada", "second"), letter_about(news_of(db, "loss"))),
  ) == rule
  expect broken_by(:supporter, db => {
    strike_out_letter(edit db)
    db.told.remove(("ada", "egg"))
  }) is none
}

test "a withdrawal has an id of its own" {
  rule = "a withdrawal has an id of its own"
  expect broken_by(:field, db => withdraw(edit db, "egg", each("egg", "loss", "not a chick")))
    == rule
  expect broken_by(
    :field,
    db => db.events.put("not a chick", event_at("a1", :adult_lost, "2027-02-02")),
  ) == rule
}

test "a corrected loss has one entry that stands" {
  again = Event { ..event_at("a1", :eggs_lost, "2027-02-01"), first_id: "loss" }
  expect broken_by(:field, db => db.events.put("again", again))
    == "a corrected loss has one entry that stands"
  expect broken_by(:field, db => {
    withdraw_loss(edit db)
    db.events.put("again", again)
  }) is none
}

test "a mailing is never renamed or deleted" {
  rule = "a mailing is never renamed or deleted"
  expect broken_by(:admin, db => db.mailings.put("summer", mailing_called("Fall"))) == rule
  expect broken_by(:admin, db => db.mailings.remove("summer")) == rule
}

fn put_letter(
  edit db: State,
  mailing_id: Str,
  event_id: Str,
  delivery: Delivery,
  words: Str = "Dear Ada",
) {
  db.mailed.put(("ada", mailing_id), mailed_about(news_of(db, event_id), delivery, words))
}

test "a prepared letter never changes, and never waits again" {
  rule = "a prepared letter never changes, and never waits again"
  expect broken_by(:supporter, db => put_letter(edit db, "summer", "loss", :dropped)) is none
  expect broken_by(:admin, db => put_letter(edit db, "summer", "egg", :waiting)) == rule
  expect broken_by(:admin, db => put_letter(edit db, "summer", "loss", :sent, "Hello")) == rule
  expect broken_by(:admin, db => db.mailed.remove(("ada", "summer"))) == rule
  expect broken_by(:admin, db => {
    put_letter(edit db, "summer", "loss", :dropped)
    put_letter(edit db, "spring", "loss", each(Delivery.waiting, Delivery.sent))
  }) == rule
}

// Tells Ada of an event in a mailing's name, and leaves her letter there in that state.
fn tell_by_mailing(edit db: State, mailing_id: Str, event_id: Str, delivery: Delivery) {
  letter = Letter { channel: :post, covered: [news_of(db, event_id)], mailing_id }
  record = Record { act: :letter(letter), note: "", stamp: stamped("2027-03-01") }
  db.history.put(("ada", "second"), Private(office, record))
  db.told.put(("ada", event_id), "second")
  put_letter(edit db, mailing_id, "loss", delivery)
}

test "a mailing tells only what its letter held, as it's marked as sent" {
  rule = "a mailing tells only what its letter held, as it's marked as sent"
  expect broken_by(:supporter, db => tell_by_mailing(edit db, "summer", "loss", :sent)) is none
  expect broken_by(:admin, db => tell_by_mailing(edit db, "summer", "chick", :sent)) == rule
  expect broken_by(
    :admin,
    db => tell_by_mailing(edit db, "summer", "loss", each(Delivery.waiting, Delivery.dropped)),
  ) == rule
  expect broken_by(:admin, db => tell_by_mailing(edit db, "spring", "loss", :dropped)) == rule
  expect broken_by(:admin, db => tell_by_mailing(edit db, "no such mailing", "loss", :sent)) == rule
}
