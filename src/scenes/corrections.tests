// What a correction says once the entry that replaced the wrong one has changed, or been told.
import test_tabs { css }
import server/scenarios { TestClient, becomes_true, kill, start }
import ../../share/events { Report }
import ../../share/wording
import ../fieldwork
import ../helpers/casts { cast, Cast, cast_told_of }
import ../helpers/field_work { change_code, fix_typo, found, new_event }
import ../helpers/mailing_work { flags, mail_everyone }
import ../helpers/office_work {
  ask, draft_on, expect_held, last_told, past_year, story_of, tell, to_hear, undoing_newest,
}
import ../mailings
import ../main { play }
import ../overview
import ../people { invited }
import ../sending

with scenarios, test_tabs

fn correct(field: TestClient, id: Str, report: Report, reason: Str) -> Text {
  field.send(Server.fieldwork.correct(id, report, reason))
}

// The paragraphs between a letter's opening and its thanks.
fn news_in(letter: Str) -> List<Text> {
  paragraphs = letter.split_text("\n\n").list()
  paragraphs[2..paragraphs.size - 2].map(it => "{it}")
}

fn mailed_news(staff: TestClient, sponsor_id: Str, mailing_id: Str) -> List<Text> {
  news_in(staff.send(Server.mailings.words_of(mailing_id, sponsor_id)))
}

fn drafted_news(staff: TestClient, sponsor_id: Str) -> List<Text> {
  news_in(draft_on(staff.open_tab("/sponsors/{sponsor_id}")))
}

test "a letter doesn't report deaths that the log has taken back" {
  play(() => {
    (Cast { fay, sam, ada, .. }, wrong) = cast_told_of(found(:chicks_lost, "2026-12-20"))
    both = correct(fay, wrong, found(:chicks_lost, "2026-12-20", 2), "Both chicks died.")
    first = mail_everyone(sam)
    fay.send(Server.fieldwork.withdraw(both, "Wrong nest. Both chicks are alive."))
    expect mailed_news(sam, ada, first) == [
      "We told you that on December 20, 2026, one chick was lost at nest A1. I'm sorry, but that wasn't right: Both chicks died.",
      "On December 20, 2026, two chicks were lost at nest A1.",
    ]
    expect flags(sam, first) == [("Ada", :out_of_date)]

    sam.send(Server.sending.drop(first, [ada]))
    kill()
    start([])
    expect mailed_news(sam, ada, mail_everyone(sam)) == [
      "We told you that on December 20, 2026, one chick was lost at nest A1. I'm sorry, but that wasn't right: Wrong nest. Both chicks are alive.",
    ]
    ask(sam, ada)
  })
}

test "a correction gives the latest reason, whatever kinds of entry came between" {
  play(() => {
    (Cast { fay, sam, ada, .. }, wrong) = cast_told_of(found(:chicks_fledged, "2026-12-28", 2))
    lost = correct(fay, wrong, found(:chicks_lost, "2026-12-28", 2), "They died.")
    _ = correct(fay, lost, found(:chicks_fledged, "2026-12-28"), "One was found at sea.")
    expect to_hear(sam, ada) == ["Correction to “2 chicks fledged”", "1 chick fledged"]
    expect drafted_news(sam, ada) == [
      "We told you that on December 28, 2026, two chicks fledged from nest A1. I'm sorry, but that wasn't right: One was found at sea.",
      "On December 28, 2026, one chick fledged from nest A1.",
    ]
  })
}

const taken_back = "We told you that on December 20, 2026, nest A1 was lost. I'm sorry, but that wasn't right: My mistake."
const still_lost = "Our log now says that on December 19, 2026, nest A1 was lost."

test "a correction that goes out after its replacement says that the nest is still lost" {
  play(() => {
    (Cast { fay, sam, ada, .. }, wrong) = cast_told_of(found(:nest_lost, "2026-12-20"))
    right = correct(fay, wrong, found(:nest_lost, "2026-12-19"), "My mistake.")
    expect drafted_news(sam, ada) == [taken_back, "On December 19, 2026, nest A1 was lost."]

    tell(sam, ada, [right])
    ask(sam, ada)
    expect drafted_news(sam, ada) == ["{taken_back} {still_lost}"]
    expect mailed_news(sam, ada, mail_everyone(sam)) == ["{taken_back} {still_lost}"]
    expect sam.open_tab("/sponsors/{ada}").has_text(css(".story"), still_lost)
  })
}

test "a correction names a loss that isn't their news, and that marks nothing as told" {
  play(() => {
    (Cast { fay, sam, ada, .. }, wrong) = cast_told_of(found(:nest_lost, "2025-11-03"))

    // This is 91 days before her start.
    right = correct(fay, wrong, found(:eggs_lost, "2025-11-02", 2, "A storm."), "Just the eggs")
    ask(sam, ada)
    id = mail_everyone(sam)
    expect mailed_news(sam, ada, id) == [
      "We told you that on November 3, 2025, nest A1 was lost. I'm sorry, but that wasn't right: Just the eggs. Our log now says that on November 2, 2025, two eggs were lost at nest A1.",
    ]

    sam.send(Server.sending.mark_sent(id, [ada], :phone, ""))
    fay.send(Server.fieldwork.withdraw(right, "Wrong nest."))
    expect to_hear(sam, ada).is_empty()
  })
}

// The newest letter in their history, as a draft would word it.
fn recorded_news(staff: TestClient, sponsor_id: Str) -> List<Text> {
  news_in(wording.draft("Ada", last_told(staff, sponsor_id), "Sam"))
}

test "a correction is recorded as it read when it was ticked, and isn't owed again" {
  play(() => {
    (Cast { fay, sam, ada, .. }, wrong) = cast_told_of(found(:nest_lost, "2026-12-20"))
    second = correct(fay, wrong, found(:field_note, "2026-12-20", note: "Flooded"), "Not sure.")

    // This one isn't her news, so the correction ends with it.
    third = correct(fay, second, found(:nest_lost, "2025-01-19"), "My mistake.")
    shown = "{taken_back} Our log now says that on January 19, 2025, nest A1 was lost."
    tab = sam.open_tab("/sponsors/{ada}")
    tab.click("Told: Correction to “Nest lost” at A1")
    if each(true, false) {
      fay.send(Server.fieldwork.withdraw(third, "Wrong nest."))
    } else {
      _ = correct(fay, third, found(:adult_lost, "2025-01-18"), "Wrong nest.")
    }

    expect becomes_true(15s, () => tab.has_text(css(".story"), "it was wrong: Wrong nest."))
    tab.click("Mark 1 of 1 as told")
    expect recorded_news(sam, ada) == [shown]
    expect to_hear(sam, ada).is_empty()
  })
}

test "a correction that gains its ending is recorded with it only if it's ticked since" {
  play(() => {
    (Cast { fay, sam, ada, .. }, wrong) = cast_told_of(found(:nest_lost, "2026-12-20"))
    right = correct(fay, wrong, found(:nest_lost, "2026-12-19"), "My mistake.")
    (tab, box) = (sam.open_tab("/sponsors/{ada}"), "Told: Correction to “Nest lost” at A1")
    tab.click(box)
    tell(invited("sue", :supporter), ada, [right])
    expect becomes_true(15s, () => tab.has_text(css(".story"), still_lost))

    is_ticked_again = each(false, true)
    if is_ticked_again {
      for _ in 0..2 { tab.click(box) }
    }

    tab.click("Mark 1 of 1 as told")
    expect recorded_news(sam, ada)
      == [if is_ticked_again { "{taken_back} {still_lost}" } else { taken_back }]
  })
}

test "a waiting letter is out of date once just its correction's reason differs" {
  play(() => {
    (Cast { fay, sam, .. }, wrong) = cast_told_of(found(:nest_lost, "2026-12-20"))

    // None of these replacements is her news, so her story is always the one correction.
    second = correct(fay, wrong, found(:nest_lost, "2025-01-19"), "My mistake.")
    id = mail_everyone(sam)
    fay.send(Server.fieldwork.fix_note(second, 0, "Flooded"))
    third = correct(fay, second, found(:nest_lost, "2025-01-19", note: "A storm"), "My mistake.")
    expect flags(sam, id) == [("Ada", :fresh)]
    _ = correct(fay, third, found(:nest_lost, "2025-01-19", note: "A dog"), "Wrong year.")
    expect flags(sam, id) == [("Ada", :out_of_date)]
  })
}

test "a waiting letter is out of date while just its correction's ending differs" {
  play(() => {
    (Cast { fay, sam, ada, .. }, wrong) = cast_told_of(found(:nest_lost, "2026-12-20"))
    second = correct(fay, wrong, found(:nest_lost, "2025-01-19"), "My mistake.")
    id = mail_everyone(sam)
    prepared = mailed_news(sam, ada, id)
    third = correct(fay, second, found(:nest_lost, "2025-01-18"), "My mistake.")
    expect flags(sam, id) == [("Ada", :out_of_date)] and mailed_news(sam, ada, id) == prepared
    _ = correct(fay, third, found(:nest_lost, "2025-01-19"), "My mistake.")
    expect flags(sam, id) == [("Ada", :fresh)]
  })
}

// Their story is just that loss, and it holds their renewal.
fn expect_owed_loss(staff: TestClient, sponsor_id: Str, date: Str) {
  expect story_of(staff, sponsor_id).untold.map(it => (it.report, it.is_loss()))
    == [(found(:nest_lost, date), true)]
  expect_held(staff, sponsor_id)
}

test "a draft has only the correction if only that's ticked, and the loss goes on holding" {
  play(() => {
    (Cast { fay, sam, ada, .. }, wrong) = cast_told_of(found(:nest_lost, "2026-12-20"))
    _ = correct(fay, wrong, found(:nest_lost, "2026-12-19"), "My mistake.")
    tab = sam.open_tab("/sponsors/{ada}")
    tab.click("Told: Correction to “Nest lost” at A1")
    expect news_in(draft_on(tab)) == [taken_back]
    tab.click("Mark 1 of 2 as told")
    expect_owed_loss(sam, ada, "2026-12-19")
  })
}

test "a letter that only ends with a loss doesn't tell it, once the loss's own letter is undone" {
  play(() => {
    (Cast { fay, sam, ada, .. }, wrong) = cast_told_of(found(:nest_lost, "2026-12-20"))
    tell(sam, ada, [correct(fay, wrong, found(:nest_lost, "2026-12-19"), "Wrong day")])
    id = mail_everyone(sam)
    expect mailed_news(sam, ada, id)[0].ends_with("Wrong day. {still_lost}")

    sam.send(undoing_newest(sam, ada))
    expect flags(sam, id) == [("Ada", :missing_loss)]
    sam.send(Server.sending.mark_sent(id, [ada], :phone, ""))
    expect_owed_loss(sam, ada, "2026-12-19")
  })
}

test "one letter has both a note and a correction in the words that were ticked" {
  play(() => {
    (Cast { fay, sam, a1, ada }, wrong) = cast_told_of(found(:nest_lost, "2026-12-20"))
    second = correct(fay, wrong, found(:nest_lost, "2025-01-19"), "My mistake.")
    eggs = new_event(fay, a1, :eggs_laid, "2026-11-05", 2, "Both look helthy")
    tab = sam.open_tab("/sponsors/{ada}")
    tab.click("Tick all 2")
    fix_typo(fay, a1, eggs, "Both look healthy")
    fay.send(Server.fieldwork.withdraw(second, "Wrong nest."))
    expect becomes_true(15s, () => tab.has_text(css(".story"), "it was wrong: Wrong nest."))

    tab.click("Mark 2 of 2 as told")
    expect recorded_news(sam, ada) == [
      "{taken_back} Our log now says that on January 19, 2025, nest A1 was lost.",
      "On November 5, 2026, two eggs were laid at nest A1. Both look helthy",
    ]
    expect sam.send(Server.overview.everyone())[0].urgency is :up_to_date
  })
}

test "a correction goes by a nest's new code, and the letter in history keeps the old one" {
  play(() => {
    (Cast { fay, sam, a1, ada }, wrong) = cast_told_of(found(:nest_lost, "2026-12-20"))
    change_code(fay, a1, "Z3")
    fay.send(Server.fieldwork.withdraw(wrong, "Wrong nest."))
    expect drafted_news(sam, ada) == [
      "We told you that on December 20, 2026, nest Z3 was lost. I'm sorry, but that wasn't right: Wrong nest.",
    ]
    expect last_told(sam, ada).map(it => it.nest_code) == ["A1"]
    expect sam.send(Server.overview.at_nest(a1)).map(it => it.untold.size) == [1]
  })
}

test "an untold loss that's redated to before a sponsor's 90 days is no longer theirs to hear" {
  play(() => {
    Cast { fay, sam, a1, ada } = cast(past_year())
    wrong = new_event(fay, a1, :nest_lost, "2026-12-20")
    _ = correct(fay, wrong, found(:nest_lost, "2025-10-01"), "Wrong year.")
    expect to_hear(sam, ada).is_empty()
    ask(sam, ada)
  })
}
