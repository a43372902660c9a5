import test_tabs { css }
import server/scenarios { becomes_true, wait }
import ../fieldwork
import ../helpers/casts { cast, Cast }
import ../helpers/field_work { found, new_event }
import ../helpers/office_work { draft_on, story_of, tell, to_hear, undoing_newest }
import ../history
import ../main { play }
import ../people { invited }

with scenarios, test_tabs

// The chick is entered first, so a story in the order of entry would be wrong.
fn cast_with_a_chick() -> Cast {
  people = cast()
  _ = new_event(people.fay, people.a1, :chicks_hatched, "2027-02-10", note: "It's very loud.")
  _ = new_event(people.fay, people.a1, :eggs_laid, "2027-01-05", 2)
  people
}

test "the story and its draft are in order, and only what's ticked is marked" {
  play(() => {
    Cast { fay, sam, a1, ada } = cast_with_a_chick()
    _ = new_event(fay, a1, :eggs_lost, "2027-01-20")
    tab = sam.open_tab("/sponsors/{ada}")
    expect tab.texts(css(".story .headline")) == [
      "A1 2 eggs laid Jan 5, 2027",
      "A1 1 egg lost Jan 20, 2027",
      "A1 1 chick hatched Feb 10, 2027",
    ]
    expect tab.has_text(css(".alert"), "Ada has 1 loss to hear about")
      and tab.is_disabled("Mark 0 of 3 as told")

    expect draft_on(tab).split_text("\n\n").list() == [
      "Dear Ada,",
      "I'm writing with news from the colony, and I'm sorry to say that it includes a loss.",
      "On January 5, 2027, two eggs were laid at nest A1.",
      "On January 20, 2027, one egg was lost at nest A1.",
      "On February 10, 2027, one chick hatched at nest A1. It's very loud.",
      "Thank you for caring about these penguins.",
      "sam",
    ]

    tab.click("Tick all 3")
    tab.click("Told: 1 egg lost at A1")
    expect not tab.has_text(css(".draft"), "los")
    tab.click("Mark 2 of 3 as told")
    expect tab.texts(css(".story strong")) == ["1 egg lost"]
  })
}

test "a loss that comes in while someone is writing isn't ticked with the rest" {
  play(() => {
    Cast { fay, sam, a1, ada } = cast_with_a_chick()
    tab = sam.open_tab("/sponsors/{ada}")
    _ = new_event(fay, a1, :eggs_lost, "2027-01-20")
    expect becomes_true(15s, () => tab.is_visible("New since you opened this page"))
    tab.click("Tick the 2 from before")
    tab.click("Mark 2 of 3 as told")
    expect to_hear(sam, ada) == ["1 egg lost"]
  })
}

test "a loss that comes back when a colleague's letter bounces isn't ticked with the rest" {
  play(() => {
    Cast { fay, sam, a1, ada } = cast_with_a_chick()
    (sue, loss) = (invited("sue", :supporter), new_event(fay, a1, :eggs_lost, "2027-01-20"))
    tab = sam.open_tab("/sponsors/{ada}")
    tab.click("Tick all 3")

    // Sam writes from a draft that no longer has the loss.
    tell(sue, ada, [loss])
    expect becomes_true(15s, () => tab.is_visible("Mark 2 of 2 as told"))
    sue.send(undoing_newest(sue, ada))
    wait(5s)
    expect not tab.is_checked("Told: 1 egg lost at A1")
    tab.click("Tick the 2 from before")
    tab.click("Mark 2 of 3 as told")
    expect to_hear(sam, ada) == ["1 egg lost"]
  })
}

test "a slow or repeated save makes one letter, and doesn't cover what came in meanwhile" {
  play(() => {
    Cast { fay, sam, a1, ada } = cast_with_a_chick()
    tab = sam.open_tab("/sponsors/{ada}")
    tab.click("Tick all 2")
    tab.set_network(each(:late_request(5s), :lost_request(1), :lost_reply(1)))
    tab.click("Mark 2 of 2 as told")
    _ = new_event(fay, a1, :nest_lost, "2027-02-20")
    wait(45s)
    expect tab.texts(css(".story strong")) == ["Nest lost"]
    expect sam.send(Server.history.of_sponsor(ada)).count(line => line.act is :letter(_)) == 1
  })
}

test "an entry that's withdrawn after the letter went can be ticked, and leads to a correction" {
  play(() => {
    Cast { fay, sam, a1, ada } = cast()
    wrong = new_event(fay, a1, :nest_lost, "2027-02-20")
    tab = sam.open_tab("/sponsors/{ada}")
    fay.send(Server.fieldwork.withdraw(wrong, "It was A2."))
    expect becomes_true(15s, () => tab.has_text(css(".story"), "Withdrawn."))
    comes_back_later = each(false, true)
    if comes_back_later {
      tab.reload()
      expect tab.is_visible("Ada has heard everything so far.")
      tab.click("Wrote about something that has since been withdrawn?")
    }

    tab.click("Told: Nest lost at A1")
    tab.click("Mark 1 of 1 as told")
    expect tab.is_visible("They were told this, but it was wrong: It was A2.")
    tab.click("A draft to start from")
    expect tab.has_text(css(".draft"), "We told you that on February 20, 2027, nest A1 was lost.")
    expect tab.count(css(".alert")) == 0
  })
}

test "a draft doesn't end by taking back a loss whose date was only put right" {
  play(() => {
    Cast { fay, sam, a1, ada } = cast()
    wrong = new_event(fay, a1, :nest_lost, "2027-02-20")
    tell(sam, ada, [wrong])
    _ = fay.send(Server.fieldwork.correct(wrong, found(:nest_lost, "2027-02-19"), "My slip."))
    tab = sam.open_tab("/sponsors/{ada}")
    expect draft_on(tab).split_text("\n\n").list()[2..4] == [
      "We told you that on February 20, 2027, nest A1 was lost. I'm sorry, but that wasn't right: My slip.",
      "On February 19, 2027, nest A1 was lost.",
    ]
  })
}

test "no correction is promised for an entry whose correction they've already had" {
  play(() => {
    Cast { fay, sam, a1, ada } = cast()
    wrong = new_event(fay, a1, :nest_lost, "2027-02-20")
    tell(sam, ada, [wrong])
    undoing = undoing_newest(sam, ada)
    fay.send(Server.fieldwork.withdraw(wrong, "It was A2."))
    tell(sam, ada, [story_of(sam, ada).untold[0].id])
    sam.send(undoing)

    tab = sam.open_tab("/sponsors/{ada}")
    tab.click("Wrote about something that has since been withdrawn?")
    expect not tab.has_text(css(".story"), "a correction will follow")
    expect tab.has_text(css(".story"), "undo that correction")

    // The page's advice works.
    tab.click("Undo")
    tab.click("Make it untold")
    tab.click("Told: Nest lost at A1")
    tab.click("Mark 1 of 1 as told")
    expect to_hear(sam, ada) == ["Correction to “Nest lost”"]
  })
}

test "staff edit a sponsor's details" {
  play(() => {
    Cast { sam, ada, .. } = cast()
    tab = sam.open_tab("/sponsors/{ada}")
    expect tab.is_visible("Ada has heard everything so far.")
    tab.click("Edit details")
    tab.type("Email", "ada@example.com")
    tab.type("Good to know", "Phone her about a loss.")
    tab.click("Save")
    expect tab.texts(css(".contact p")) == ["ada@example.com", "Phone her about a loss."]
  })
}
