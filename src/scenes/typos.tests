// Fixing a typo in a note, and what that means for sponsors.
import tasks
import test_tabs { css }
import server/scenarios { TestClient, kill, start }
import ../account { signed_in }
import ../book { Contact }
import ../fieldwork
import ../helpers/field_work { found, new_event, new_nest }
import ../helpers/mailing_work { column_of, mail_everyone }
import ../helpers/office_work {
  ask, expect_held, last_told, new_sponsor, notes_to_hear, tell, term, to_hear, undoing_newest,
}
import ../letters
import ../mailings
import ../main { play }
import ../nests { LogEntry }
import ../outbox
import ../people { invited }
import ../sending
import ../sponsors

with scenarios

// Fay entered both events. Ada has been told of them, and Bo hasn't.
pub data Typos {
  fay: TestClient,
  gus: TestClient,
  sam: TestClient,
  a1: Text,
  eggs: Text,
  loss: Text,
  ada: Text,
  bo: Text,
}

pub fn book_with_typos() -> Typos {
  (fay, gus, sam) = (invited("fay", :field), invited("gus", :field), invited("sam", :supporter))
  (a1, year) = (new_nest(fay, "A1"), term("2026-02-01", "2027-02-01"))
  eggs = new_event(fay, a1, :eggs_laid, "2026-11-05", 2, "Both look helthy")
  loss = new_event(fay, a1, :chicks_lost, "2026-12-20", 1, "A skau took it")
  ada = sam.send(Server.sponsors.add(Contact { name: "Ada" }, a1, year))
  bo = sam.send(Server.sponsors.add(Contact { name: "Bo" }, a1, year))
  tell(sam, ada, [eggs, loss])
  Typos { fay, gus, sam, a1, eggs, loss, ada, bo }
}

pub fn Typos.log(self) -> List<LogEntry> { @fay.send(Server.nests.one(@a1)).entries }

// Fixes a note from a form that has just been opened.
pub fn Typos.fix(self, staff: TestClient, id: Str, note: Str) {
  entry = copy (@log().first_where(it => it.id == id) else panic("there's no such entry"))
  staff.send(Server.fieldwork.fix_note(id, entry.fixes, note))
}

test "a fix lasts through a restart, and neither starts nor lifts a hold" {
  play(() => {
    book = book_with_typos()
    book.fix(book.gus, book.loss, "A skua took it")
    kill()
    start([])
    expect book.log().map(it => (it.report.note, it.entered_by, it.fixed_by, it.withdrawn))
      == [("A skua took it", "fay", some("gus"), none), ("Both look helthy", "fay", none, none)]
    expect to_hear(book.sam, book.ada).is_empty()
    ask(book.sam, book.ada)
    expect notes_to_hear(book.sam, book.bo) == ["Both look helthy", "A skua took it"]
    expect_held(book.sam, book.bo)
  })
}

test "a note can be fixed twice, and a later mailing has its last words" {
  play(() => {
    book = book_with_typos()
    Typos { fay, sam, loss, bo, .. } = book
    book.fix(fay, loss, "A skua tok it")
    book.fix(signed_in("admin"), loss, "A skua took it")
    expect book.log()[0].fixed_by == "Admin"

    id = mail_everyone(sam)
    expect sam.send(Server.outbox.one(id)).letters.map(it => (it.name, it.freshness))
      == [("Bo", :fresh)]
    expect sam.send(Server.mailings.words_of(id, bo)).contains("nest A1. A skua took it\n")
    sam.send(Server.sending.mark_sent(id, [bo], :in_person, ""))
    ask(sam, bo)
  })
}

test "a waiting letter keeps its words, is out of date while a fix differs, and tells the loss"
    with test_tabs {
  play(() => {
    book = book_with_typos()
    Typos { fay, sam, loss, bo, .. } = book
    id = mail_everyone(sam)
    for (note, is_flagged) in [
      ("A skua took it", true), ("A skau took it", false), ("A skua took it", true),
    ] {
      book.fix(fay, loss, note)
      expect sam.send(Server.mailings.words_of(id, bo)).contains("A skau took it")
      expect sam.open_tab("/mailings/{id}").texts(css("tbody .badge")).join(", ")
        == if is_flagged { "Waiting, Out of date" } else { "Waiting" }
      expect column_of(sam.send(Server.outbox.download(id)), "out_of_date")
        == [if is_flagged { "yes" } else { "no" }]
    }

    sam.send(Server.sending.mark_sent(id, [bo], :in_person, ""))
    expect to_hear(sam, bo).is_empty()
    ask(sam, bo)
  })
}

test "a fix doesn't make old news new to a later sponsor" {
  play(() => {
    book = book_with_typos()
    cy = new_sponsor(book.sam, "Cy", book.a1, starts: "2027-01-05")
    expect to_hear(book.sam, cy) == ["1 chick lost"]
    book.fix(book.fay, book.eggs, "Both look healthy")
    expect to_hear(book.sam, cy) == ["1 chick lost"]
  })
}

test "a fix has to change the note of an entry that stands, and isn't for supporter staff" {
  play(() => {
    book = book_with_typos()
    Typos { fay, sam, eggs, loss, .. } = book
    before = book.log()
    expect book.fix(fay, eggs, "Both look helthy") fails e
      and e.message == "That's what the note already says."
    too_long = `{"id": "` + eggs + `", "fixes_seen": 0, "note": "` + "é".repeat(1_001) + `"}`
    expect fay.post("/_calls/fieldwork/fix_note", too_long)
      .contains("Keep this to 1,000 characters.")
    expect book.fix(sam, eggs, "Both look healthy") fails e and e.kind is :forbidden
    expect book.log() == before

    book.fix(fay, eggs, "é".repeat(1_000))
    book.fix(fay, eggs, "")
    expect book.log()[1].report.note == ""
    fay.send(Server.fieldwork.withdraw(eggs, "Wrong nest"))
    _ = fay.send(Server.fieldwork.correct(loss, found(:chicks_lost, "2026-12-21"), "Wrong day"))
    for id in [eggs, loss] {
      expect book.fix(fay, id, "Too late") fails e
        and e.message == "Someone has already corrected or withdrawn that entry."
    }
  })
}

test "a fix can't blank a field note or make a twin, and only a note's last words count" {
  play(() => {
    book = book_with_typos()
    Typos { fay, a1, .. } = book
    first = new_event(fay, a1, :field_note, "2026-12-22", note: "Preening")
    second = new_event(fay, a1, :field_note, "2026-12-22", note: "Preenig")
    for blank in ["", " \n"] {
      expect book.fix(fay, second, blank) fails e and e.message == "Say what you saw."
    }

    twin = "That's already in this nest's log."
    expect book.fix(fay, second, "Preening") fails e and e.message == twin
    book.fix(fay, second, "Preening again")
    expect new_event(fay, a1, :field_note, "2026-12-22", note: "Preening again") fails e
      and e.message == twin
    _ = new_event(fay, a1, :field_note, "2026-12-22", note: "Preenig")

    fay.send(Server.fieldwork.withdraw(first, "Wrong nest"))
    book.fix(fay, second, "Preening")
  })
}

test "a form is too old once a colleague has fixed the note, even if that was put back" {
  play(() => {
    book = book_with_typos()
    book.fix(book.fay, book.eggs, "Both look healthy")
    book.fix(book.fay, book.eggs, "Both look helthy")
    expect book.gus.send(Server.fieldwork.fix_note(book.eggs, 0, "Both look well")) fails e
      and e.message == "A colleague has just fixed this note, so yours wasn't saved."
  })
}

test "of two people who fix a note at once, the second hears of the first" {
  play(() => {
    book = book_with_typos()
    (staff, notes) = ([copy book.fay, copy book.gus], ["Both look healthy", "Both look well"])
    simulate(only: [], () => {
      replies = tasks.map_index(
        2,
        i => staff[i].post_call(Server.fieldwork.fix_note(book.eggs, 0, notes[i])),
      )
      refused = replies.map(reply => reply.contains("A colleague has just fixed"))
      expect refused[0] != refused[1]
      expect book.log()[1].report.note == notes[if refused[0] { 1 } else { 0 }]
    })
  })
}

test "a correction quotes the words that each sponsor was told" {
  play(() => {
    book = book_with_typos()
    Typos { fay, sam, a1, loss, ada, bo, .. } = book
    cy = new_sponsor(sam, "Cy", a1, starts: "2027-01-05")
    book.fix(fay, loss, "A skua tok it")
    waiting = sam.send(Server.mailings.prepare([bo], "Summer news")).id
    book.fix(fay, loss, "A skua took it")
    sam.send(Server.sending.mark_sent(waiting, [bo], :in_person, ""))
    tell(sam, cy, [loss])

    fay.send(Server.fieldwork.withdraw(loss, "It was hiding."))
    expect [ada, bo, cy].map(id => notes_to_hear(sam, id))
      == [["A skau took it"], ["A skua tok it"], ["A skua took it"]]
    expect sam.send(Server.mailings.words_of(mail_everyone(sam), ada))
      .contains("We added, “A skau took it” I'm sorry")
  })
}

test "an undone letter keeps its words, and its news comes back with the new ones" {
  play(() => {
    book = book_with_typos()
    Typos { fay, sam, loss, ada, .. } = book
    book.fix(fay, loss, "A skua took it")
    sam.send(undoing_newest(sam, ada))
    expect notes_to_hear(sam, ada) == ["Both look helthy", "A skua took it"]
    expect last_told(sam, ada).map(it => it.report.note) == ["Both look helthy", "A skau took it"]
  })
}
