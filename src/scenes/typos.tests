// Fixing a typo in a note, and what that means for sponsors.
import tasks
import test_tabs { css }
import server/scenarios { kill, start }
import ../account { signed_in }
import ../fieldwork
import ../helpers/casts { Cast, cast_with_typos, Typos }
import ../helpers/field_work { fix_typo, found, log_of, new_event }
import ../helpers/mailing_work { column_of, mail_everyone }
import ../helpers/office_work {
  ask, expect_held, last_told, new_sponsor, notes_to_hear, tell, to_hear, undoing_newest,
}
import ../letters
import ../mailings
import ../main { play }
import ../outbox
import ../people { invited }
import ../sending

with scenarios

test "a fix lasts through a restart, and neither starts nor lifts a hold" {
  play(() => {
    (Cast { fay, sam, a1, ada }, Typos { loss, bo, .. }) = cast_with_typos()
    gus = invited("gus", :field)
    fix_typo(gus, a1, loss, "A skua took it")
    kill()
    start([])
    expect log_of(fay, a1).map(it => (it.report.note, it.entered_by, it.fixed_by, it.withdrawn))
      == [("A skua took it", "fay", some("gus"), none), ("Both look helthy", "fay", none, none)]
    expect to_hear(sam, ada).is_empty()
    ask(sam, ada)
    expect notes_to_hear(sam, bo) == ["Both look helthy", "A skua took it"]
    expect_held(sam, bo)
  })
}

test "a note can be fixed twice, and a later mailing has its last words" {
  play(() => {
    (Cast { fay, sam, a1, .. }, Typos { loss, bo, .. }) = cast_with_typos()
    fix_typo(fay, a1, loss, "A skua tok it")
    fix_typo(signed_in("admin"), a1, loss, "A skua took it")
    expect log_of(fay, a1)[0].fixed_by == "Admin"

    id = mail_everyone(sam)
    expect sam.send(Server.outbox.one(id)).letters.map(it => (it.name, it.freshness))
      == [("Bo", :fresh)]
    expect sam.send(Server.mailings.words_of(id, bo)).contains("nest A1. A skua took it\n")
    sam.send(Server.sending.mark_sent(id, [bo], :in_person, ""))
    ask(sam, bo)
  })
}

test "a waiting letter keeps its words, is out of date while a fix differs, and tells the loss"
    with test_tabs {
  play(() => {
    (Cast { fay, sam, a1, .. }, Typos { loss, bo, .. }) = cast_with_typos()
    id = mail_everyone(sam)
    for (note, is_flagged) in [
      ("A skua took it", true), ("A skau took it", false), ("A skua took it", true),
    ] {
      fix_typo(fay, a1, loss, note)
      expect sam.send(Server.mailings.words_of(id, bo)).contains("A skau took it")
      expect sam.open_tab("/mailings/{id}").texts(css("tbody .badge")).join(", ")
        == if is_flagged { "Waiting, Out of date" } else { "Waiting" }
      expect column_of(sam.send(Server.outbox.download(id)), "out_of_date")
        == [if is_flagged { "yes" } else { "no" }]
    }

    sam.send(Server.sending.mark_sent(id, [bo], :in_person, ""))
    expect to_hear(sam, bo).is_empty()
    ask(sam, bo)
  })
}

test "a fix doesn't make old news new to a later sponsor" {
  play(() => {
    (Cast { fay, sam, a1, .. }, Typos { eggs, .. }) = cast_with_typos()
    cy = new_sponsor(sam, "Cy", a1, starts: "2027-01-05")
    expect to_hear(sam, cy) == ["1 chick lost"]
    fix_typo(fay, a1, eggs, "Both look healthy")
    expect to_hear(sam, cy) == ["1 chick lost"]
  })
}

test "a fix has to change the note of an entry that stands, and isn't for supporter staff" {
  play(() => {
    (Cast { fay, sam, a1, .. }, Typos { eggs, loss, .. }) = cast_with_typos()
    before = log_of(fay, a1)
    expect fix_typo(fay, a1, eggs, "Both look helthy") fails e
      and e.message == "That's what the note already says."
    too_long = `{"id": "` + eggs + `", "fixes_seen": 0, "note": "` + "é".repeat(1_001) + `"}`
    expect fay.post("/_calls/fieldwork/fix_note", too_long)
      .contains("Keep this to 1,000 characters.")
    expect fix_typo(sam, a1, eggs, "Both look healthy") fails e and e.kind is :forbidden
    expect log_of(fay, a1) == before

    fix_typo(fay, a1, eggs, "é".repeat(1_000))
    fix_typo(fay, a1, eggs, "")
    expect log_of(fay, a1)[1].report.note == ""
    fay.send(Server.fieldwork.withdraw(eggs, "Wrong nest"))
    _ = fay.send(Server.fieldwork.correct(loss, found(:chicks_lost, "2026-12-21"), "Wrong day"))
    for id in [eggs, loss] {
      expect fix_typo(fay, a1, id, "Too late") fails e
        and e.message == "Someone has already corrected or withdrawn that entry."
    }
  })
}

test "a fix can't blank a field note or make a twin, and only a note's last words count" {
  play(() => {
    (Cast { fay, a1, .. }, _) = cast_with_typos()
    first = new_event(fay, a1, :field_note, "2026-12-22", note: "Preening")
    second = new_event(fay, a1, :field_note, "2026-12-22", note: "Preenig")
    for blank in ["", " \n"] {
      expect fix_typo(fay, a1, second, blank) fails e and e.message == "Say what you saw."
    }

    twin = "That's already in this nest's log."
    expect fix_typo(fay, a1, second, "Preening") fails e and e.message == twin
    fix_typo(fay, a1, second, "Preening again")
    expect new_event(fay, a1, :field_note, "2026-12-22", note: "Preening again") fails e
      and e.message == twin
    _ = new_event(fay, a1, :field_note, "2026-12-22", note: "Preenig")

    fay.send(Server.fieldwork.withdraw(first, "Wrong nest"))
    fix_typo(fay, a1, second, "Preening")
  })
}

test "a form is too old once a colleague has fixed the note, even if that was put back" {
  play(() => {
    (Cast { fay, a1, .. }, Typos { eggs, .. }) = cast_with_typos()
    gus = invited("gus", :field)
    fix_typo(fay, a1, eggs, "Both look healthy")
    fix_typo(fay, a1, eggs, "Both look helthy")
    expect gus.send(Server.fieldwork.fix_note(eggs, 0, "Both look well")) fails e
      and e.message == "A colleague has just fixed this note, so yours wasn't saved."
  })
}

test "of two people who fix a note at once, the second hears of the first" {
  play(() => {
    (Cast { fay, a1, .. }, Typos { eggs, .. }) = cast_with_typos()
    gus = invited("gus", :field)
    (staff, notes) = ([copy fay, copy gus], ["Both look healthy", "Both look well"])
    simulate(only: [], () => {
      replies =
        tasks.map_index(2, i => staff[i].post_call(Server.fieldwork.fix_note(eggs, 0, notes[i])))
      refused = replies.map(reply => reply.contains("A colleague has just fixed"))
      expect refused[0] != refused[1]
      expect log_of(fay, a1)[1].report.note == notes[if refused[0] { 1 } else { 0 }]
    })
  })
}

test "a correction quotes the words that each sponsor was told" {
  play(() => {
    (Cast { fay, sam, a1, ada }, Typos { loss, bo, .. }) = cast_with_typos()
    cy = new_sponsor(sam, "Cy", a1, starts: "2027-01-05")
    fix_typo(fay, a1, loss, "A skua tok it")
    waiting = sam.send(Server.mailings.prepare([bo], "Summer news")).id
    fix_typo(fay, a1, loss, "A skua took it")
    sam.send(Server.sending.mark_sent(waiting, [bo], :in_person, ""))
    tell(sam, cy, [loss])

    fay.send(Server.fieldwork.withdraw(loss, "It was hiding."))
    expect [ada, bo, cy].map(id => notes_to_hear(sam, id))
      == [["A skau took it"], ["A skua tok it"], ["A skua took it"]]
    expect sam.send(Server.mailings.words_of(mail_everyone(sam), ada))
      .contains("We added, “A skau took it” I'm sorry")
  })
}

test "an undone letter keeps its words, and its news comes back with the new ones" {
  play(() => {
    (Cast { fay, sam, a1, ada }, Typos { loss, .. }) = cast_with_typos()
    fix_typo(fay, a1, loss, "A skua took it")
    sam.send(undoing_newest(sam, ada))
    expect notes_to_hear(sam, ada) == ["Both look helthy", "A skua took it"]
    expect last_told(sam, ada).map(it => it.report.note) == ["Both look helthy", "A skau took it"]
  })
}
