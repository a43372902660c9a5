import test_tabs { BrowserTab, css }
import server/scenarios { TestClient, kill, start, wait }
import ../fieldwork
import ../helpers/casts { Cast, cast_with_typos, Typos }
import ../helpers/field_work { fix_typo, log_of }
import ../helpers/office_work { ask, expect_held, last_told, notes_to_hear, to_hear }
import ../main { play }
import ../people { invited }

with scenarios, test_tabs

const colleague = "A colleague has just fixed this note, so yours wasn't saved."

fn open_form(
  staff: TestClient,
  nest_id: Str,
  headline: Str,
  item: Str = "Fix a typo",
) -> BrowserTab {
  tab = staff.open_tab("/nests/{nest_id}")
  tab.click("Change {headline}")
  tab.click(item)
  tab
}

fn save(tab: BrowserTab, note: Str) {
  tab.type("Note", note)
  tab.click("Save fix")
}

test "a fixed entry is in the log once, and its new words are in an untold story and its draft" {
  play(() => {
    (Cast { sam, a1, ada, .. }, Typos { bo, .. }) = cast_with_typos()
    gus = invited("gus", :field)
    tab = open_form(gus, a1, "1 chick lost")
    expect tab.value("Note") == "A skau took it" and tab.count(css("dialog input")) == 0
    expect tab.has_text(css("dialog"), "If the note was untrue, use “Correct it” instead.")
    tab.set_network(each(:ok, :lost_request(1), :lost_reply(1)))
    save(tab, "A skua took it")
    wait(45s)
    expect tab.count(css("dialog[open]")) == 0

    kill()
    start([])
    tab.reload()
    expect tab.count(css("del")) == 0
    expect tab.texts(css(".words > *")) == [
      "1 chick lost Dec 20, 2026", "A skua took it", "Entered by fay", "Fixed by gus",
      "2 eggs laid Nov 5, 2026", "Both look helthy", "Entered by fay",
    ]

    expect sam.open_tab("/sponsors/{ada}").is_visible("Ada has heard everything so far.")
    ask(sam, ada)
    office = sam.open_tab("/sponsors/{bo}")
    expect office.texts(css(".story .note")) == ["Both look helthy", "A skua took it"]
    office.click("A draft to start from")
    expect office.has_text(css(".draft"), "one chick was lost at nest A1. A skua took it")
    expect_held(sam, bo)
  })
}

test "the form explains a refusal, takes a blank note, and is only offered where it can work" {
  play(() => {
    (Cast { fay, sam, a1, .. }, Typos { eggs, .. }) = cast_with_typos()
    gus = invited("gus", :field)
    expect not sam.open_tab("/nests/{a1}").is_visible("Change 2 eggs laid")
    tab = open_form(fay, a1, "2 eggs laid")
    tab.click("Save fix")
    expect tab.is_visible("That's what the note already says.")
    save(tab, "x".repeat(1_001))
    expect tab.is_visible("Keep this to 1,000 characters.") and log_of(fay, a1)[1].fixes == 0
    save(tab, "")
    expect log_of(fay, a1)[1].report.note == ""

    tab.click("Change 2 eggs laid")
    tab.click("Fix a typo")
    expect tab.value("Note") == ""
    gus.send(Server.fieldwork.withdraw(eggs, "Wrong nest"))
    wait(5s)
    save(tab, "Both look healthy")
    expect tab.is_visible("Someone has already corrected or withdrawn that entry.")
    tab.click("Cancel")
    expect not tab.is_visible("Change 2 eggs laid")
  })
}

test "a colleague's fix stops a form that was open, which keeps what was typed" {
  play(() => {
    (Cast { fay, a1, .. }, _) = cast_with_typos()
    gus = invited("gus", :field)
    (fay_tab, gus_tab) = (open_form(fay, a1, "2 eggs laid"), open_form(gus, a1, "2 eggs laid"))
    (types_first, hears_of_it) = (each(true, false), each(true, false))
    if types_first { gus_tab.type("Note", "Both look well") }
    if not hears_of_it { gus_tab.set_network(:offline) }
    save(fay_tab, "Both look healthy")
    wait(5s)
    if not types_first { gus_tab.type("Note", "Both look well") }
    for _ in 0..2 {
      gus_tab.click("Save fix")
      gus_tab.set_network(:ok)
      wait(45s)
      expect gus_tab.is_visible(colleague) and gus_tab.value("Note") == "Both look well"
      expect fay_tab.texts(css(".log .note")) == ["A skau took it", "Both look healthy"]
    }

    expect gus_tab.texts(css(".newer-fix p"))
      == ["Since you opened this, fay has fixed the note to:", "“Both look healthy”"]
    gus_tab.click("Save mine instead")
    expect (log_of(fay, a1)[1].report.note, log_of(fay, a1)[1].fixed_by)
      == ("Both look well", some("gus"))
  })
}

test "a form that's opened again has the note as it reads now" {
  play(() => {
    (Cast { fay, a1, .. }, Typos { eggs, .. }) = cast_with_typos()
    gus = invited("gus", :field)
    tab = open_form(gus, a1, "2 eggs laid")
    tab.type("Note", "Both look well")
    if each(true, false) { tab.click("Cancel") } else { tab.reload() }
    fix_typo(fay, a1, eggs, "Both look healthy")
    wait(5s)
    tab.click("Change 2 eggs laid")
    tab.click("Fix a typo")
    expect tab.value("Note") == "Both look healthy"
  })
}

test "correcting only a note still strikes the entry out, and holds the renewal" {
  play(() => {
    (Cast { fay, sam, a1, ada }, _) = cast_with_typos()
    tab = open_form(fay, a1, "1 chick lost", "Correct it")
    tab.type("Note", "A gull took it")
    tab.type("What was wrong?", "It was a gull.")
    tab.click("Save correction")
    expect tab.texts(css(".withdrawn .note")) == ["A skau took it"] and tab.count(css("del")) == 1
    expect to_hear(sam, ada) == ["Correction to “1 chick lost”", "1 chick lost"]
    expect notes_to_hear(sam, ada) == ["A skau took it", "A gull took it"]
    expect_held(sam, ada)
  })
}

test "a correction that's being typed doesn't bring back a typo that's fixed meanwhile" {
  play(() => {
    (Cast { fay, a1, .. }, Typos { loss, .. }) = cast_with_typos()
    gus = invited("gus", :field)
    tab = open_form(fay, a1, "1 chick lost", "Correct it")
    tab.type("How many", "2")
    tab.type("What was wrong?", "It was both.")
    fix_typo(gus, a1, loss, "A skua took it")
    wait(5s)
    tab.click("Save correction")
    expect log_of(fay, a1).filter(it => it.report.count == 2).map(it => it.report.note)
      == ["A skua took it", "Both look helthy"]
  })
}

test "a fix leaves a tick in place, and what's told has the words that were ticked" {
  play(() => {
    (Cast { fay, sam, a1, .. }, Typos { eggs, loss, bo }) = cast_with_typos()
    fix_typo(fay, a1, loss, "A skua tok it")
    tab = sam.open_tab("/sponsors/{bo}")
    tab.click("Told: 1 chick lost at A1")
    fix_typo(fay, a1, eggs, "Both look healthy")
    fix_typo(fay, a1, loss, "A skua took it")
    wait(5s)
    expect tab.texts(css(".story .note")) == ["Both look healthy", "A skua took it"]
    expect tab.count(css(".story .badge")) == 0
    tab.click("Told: 2 eggs laid at A1")

    // This one lands while the save is on its way.
    tab.set_network(:late_request(5s))
    tab.click("Mark 2 of 2 as told")
    fix_typo(fay, a1, eggs, "Both look well")
    wait(45s)
    expect last_told(sam, bo).map(it => it.report.note) == ["Both look healthy", "A skua tok it"]
    expect to_hear(sam, bo).is_empty()
    ask(sam, bo)
  })
}
