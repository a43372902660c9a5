// A letter about a loss is undone after its sponsorship has changed.
import calls { Edit }
import tasks
import test_tabs { css }
import server/scenarios { TestClient, kill, start }
import ../../share/events { Report }
import ../account { signed_in }
import ../amendments
import ../fieldwork
import ../helpers/casts { cast, Cast }
import ../helpers/field_work { day, found, new_event, new_nest }
import ../helpers/office_work {
  ask, expect_held, new_sponsor, newest_line, past_year, seen_now, story_of, tell, term, to_hear,
  to_hear_with_nests, undoing_newest,
}
import ../helpers/sample_book { Book, new_book }
import ../history
import ../letters
import ../main { play }
import ../overview
import ../renewals
import ../sponsorships

with scenarios, test_tabs

type Change = redate | remove

data Bounce { b2: Text, loss: Text }

// Ada sponsors A1 and B2. One letter covers A1's eggs and its loss. Sam then changes A1 so that it
// covers neither, and undoes the letter.
fn after_a_bounce(change: Change) -> (Cast, Bounce) {
  people = cast(past_year())
  Cast { fay, sam, a1, ada } = people
  b2 = new_nest(fay, "B2")
  sam.send(Server.sponsorships.add(ada, b2, past_year()))
  laid = new_event(fay, a1, :eggs_laid, "2026-05-20")
  loss = new_event(fay, a1, :nest_lost, "2026-06-02")
  tell(sam, ada, [laid, loss])
  undoing = undoing_newest(sam, ada)
  match change {
    :redate => {
      moved = Edit.of(past_year(), term("2026-12-01", "2027-02-01"))
      _ = sam.send(Server.amendments.correct_term(ada, a1, moved))
    }
    :remove => sam.send(Server.amendments.remove(seen_now(sam, ada, a1)))
  }

  sam.send(undoing)
  (people, Bounce { b2, loss })
}

test "a bounced letter's loss comes back alone, and holds every renewal until it's told" {
  play(() => {
    change = each(Change.redate, Change.remove)
    (Cast { sam, a1, ada, .. }, Bounce { b2, loss }) = after_a_bounce(change)
    kill()
    start([])
    expect to_hear(sam, ada) == ["Nest lost"]
    expect sam.send(Server.overview.everyone()).map(it => (it.urgency, it.lead?.id))
      == [(:loss, some(loss))]

    theirs: List<Text> = if change is :redate { [a1, b2] } else { [b2] }
    for nest_id in theirs { expect_held(sam, ada, nest_id) }
    tell(sam, ada, [loss])
    for nest_id in theirs { ask(sam, ada, nest_id) }
  })
}

test "a bounced loss stays owed through other changes, and only an admin's removal clears it" {
  play(() => {
    (Cast { sam, a1, ada, .. }, Bounce { b2, .. }) = after_a_bounce(:redate)
    sam.send(Server.renewals.record(seen_now(sam, ada, a1), day("2028-02-01"), ""))
    sam.send(Server.amendments.end(seen_now(sam, ada, a1), ""))
    removing = Server.amendments.remove(seen_now(sam, ada, a1))
    expect sam.send(removing) fails e and e.message.contains("only an admin")
    expect_held(sam, ada, b2)

    signed_in("admin").send(removing)
    expect to_hear(sam, ada).is_empty()
    ask(sam, ada, b2)
  })
}

test "a bounced loss that's withdrawn isn't owed, but can be ticked if someone had written again" {
  play(() => {
    (Cast { fay, sam, ada, .. }, Bounce { b2, loss }) = after_a_bounce(:remove)
    fay.send(Server.fieldwork.withdraw(loss, "It was B7"))
    expect to_hear(sam, ada).is_empty()
    ask(sam, ada, b2)

    tell(sam, ada, [loss])
    expect to_hear(sam, ada) == ["Correction to “Nest lost”"]
  })
}

test "a loss that corrects a bounced one is owed in its place, however often it's corrected" {
  play(() => {
    (Cast { fay, sam, ada, .. }, Bounce { b2, loss }) =
      after_a_bounce(each(Change.redate, Change.remove))
    second = fay.send(Server.fieldwork.correct(loss, found(:nest_lost, "2026-06-03"), "Wrong day"))
    expect to_hear(sam, ada) == ["Nest lost"]
    third =
      fay.send(Server.fieldwork.correct(second, found(:eggs_lost, "2026-06-03"), "One is left"))

    // Nor does it help to say that she has heard the first version.
    tell(sam, ada, [loss])
    expect to_hear(sam, ada) == ["Correction to “Nest lost”", "1 egg lost"]
    expect_held(sam, ada, b2)
    tell(sam, ada, [third])
    ask(sam, ada, b2)
  })
}

// Ada is told everything and A1 is removed. Her letter is undone, and its loss is corrected before
// or after that. Returns the new entry's id.
fn bounce_and_correct(book: Book, report: Report) -> Text {
  Book { fay, sam, ada, .. } = book
  tell(sam, ada, [book.a1_eggs, book.b2_eggs, book.chick_lost])
  undoing = undoing_newest(sam, ada)
  sam.send(Server.amendments.remove(seen_now(sam, ada, book.a1)))
  is_undone_first = each(true, false)
  if is_undone_first { sam.send(undoing) }
  id = fay.send(Server.fieldwork.correct(book.chick_lost, report, "Looked again"))
  if not is_undone_first { sam.send(undoing) }
  id
}

test "a loss that's corrected before or after the undo holds renewals until it's told or waived" {
  play(() => {
    book = new_book()
    Book { sam, ada, b2, .. } = book
    both = bounce_and_correct(book, found(:chicks_lost, "2026-12-20", 2))
    expect to_hear_with_nests(sam, ada) == ["B2 2 eggs laid", "A1 2 chicks lost"]
    expect_held(sam, ada, b2)
    if each(true, false) {
      tell(sam, ada, [both])
    } else {
      signed_in("admin").send(Server.amendments.waive(ada, both, "Wrong nest entered"))
    }

    expect to_hear_with_nests(sam, ada) == ["B2 2 eggs laid"]
    ask(sam, ada, b2)
  })
}

test "a field note that corrects a bounced loss isn't owed" {
  play(() => {
    book = new_book()
    _ = bounce_and_correct(book, found(:field_note, "2026-12-20", note: "It was hiding."))
    expect to_hear_with_nests(book.sam, book.ada) == ["B2 2 eggs laid"]
    ask(book.sam, book.ada, book.b2)
  })
}

test "nor is a loss that corrects that field note" {
  play(() => {
    book = new_book()
    note = bounce_and_correct(book, found(:field_note, "2026-12-20", note: "It was hiding."))
    _ = book.fay.send(
      Server.fieldwork.correct(note, found(:chicks_lost, "2026-12-20"), "It's gone")
    )
    expect to_hear_with_nests(book.sam, book.ada) == ["B2 2 eggs laid"]
    ask(book.sam, book.ada, book.b2)
  })
}

test "a bounced loss that's told again and then corrected has its replacement owed too" {
  play(() => {
    (Cast { fay, sam, ada, .. }, Bounce { b2, loss }) =
      after_a_bounce(each(Change.redate, Change.remove))
    tell(sam, ada, [loss])
    second = fay.send(Server.fieldwork.correct(loss, found(:nest_lost, "2026-06-03"), "Wrong day"))
    expect to_hear(sam, ada).sorted() == ["Correction to “Nest lost”", "Nest lost"]
    expect_held(sam, ada, b2)
    signed_in("admin").send(Server.amendments.waive(ada, second, "Wrong nest entered"))
    ask(sam, ada, b2)
  })
}

fn waive(staff: TestClient, sponsor_id: Str, loss: Str) {
  staff.send(Server.amendments.waive(sponsor_id, loss, "Wrong nest entered"))
}

test "only an admin waives a bounced loss, with a reason, and only where no sponsorship covers it" {
  play(() => {
    (Cast { fay, sam, a1, ada }, Bounce { b2, loss }) = after_a_bounce(:remove)
    (admin, gus) = (signed_in("admin"), new_sponsor(sam, "Gus", a1, "2026-02-01", "2027-02-01"))
    for staff in [copy sam, copy fay] {
      expect waive(staff, ada, loss) fails e and e.message == "Only an admin can waive a loss."
    }

    for blank in ["", " ", "\u{3000}"] {
      body = `{"sponsor_id": "` + ada + `", "event_id": "` + loss + `", "reason": "` + blank + `"}`
      expect admin.post("/_calls/amendments/waive", body).contains("Say why")
    }

    expect_held(sam, ada, b2)
    waive(admin, ada, loss)
    expect to_hear(sam, ada).is_empty()
    line = newest_line(sam, ada)
    expect line.act is :waiver(waived) and waived.id == loss
    expect (line.by, line.note) == ("Admin", "Wrong nest entered")
    ask(sam, ada, b2)

    expect waive(admin, gus, loss) fails e
      and e.message == "One of Gus's sponsorships covers that, so it can't be waived."
    expect to_hear(sam, gus) == ["1 egg laid", "Nest lost"]
  })
}

test "a waived loss is untold again once a sponsorship covers it" {
  play(() => {
    (Cast { sam, a1, ada, .. }, Bounce { b2, loss }) = after_a_bounce(:remove)
    waive(signed_in("admin"), ada, loss)
    sam.send(Server.sponsorships.add(ada, a1, past_year()))
    expect to_hear(sam, ada) == ["1 egg laid", "Nest lost"]
    for nest_id in [a1, b2] { expect_held(sam, ada, nest_id) }
  })
}

test "no correction is owed for a waived loss that's withdrawn" {
  play(() => {
    (Cast { fay, sam, ada, .. }, Bounce { loss, .. }) = after_a_bounce(:remove)
    waive(signed_in("admin"), ada, loss)
    fay.send(Server.fieldwork.withdraw(loss, "It was B7"))
    story = story_of(sam, ada)
    expect story.untold.is_empty() and story.withdrawn.is_empty()
  })
}

test "a waived loss stays waived when it's corrected" {
  play(() => {
    (Cast { fay, sam, ada, .. }, Bounce { b2, loss }) = after_a_bounce(:remove)
    waive(signed_in("admin"), ada, loss)
    _ = fay.send(Server.fieldwork.correct(loss, found(:eggs_lost, "2026-06-02"), "Typo"))
    expect to_hear(sam, ada).is_empty()
    ask(sam, ada, b2)
  })
}

test "a loss that's waived and told at once ends up as one or the other" {
  play(() => {
    (Cast { sam, ada, .. }, Bounce { loss, .. }) = after_a_bounce(:remove)
    admin = signed_in("admin")
    lines = sam.send(Server.history.of_sponsor(ada)).size
    simulate(only: [], () => {
      replies = tasks.map_index(2, i => if i == 0 {
        admin.post_call(Server.amendments.waive(ada, loss, "Wrong nest entered"))
      } else {
        sam.post_call(Server.letters.mark_told(ada, [loss], :phone, ""))
      })

      expect replies.count(reply => reply.status() == 200) == 1
      expect sam.send(Server.history.of_sponsor(ada)).size == lines + 1
      expect to_hear(sam, ada).is_empty()
    })
  })
}

test "the page shows a bounced loss to everyone, and lets an admin waive just that" {
  play(() => {
    (Cast { fay, sam, ada, .. }, Bounce { b2, .. }) = after_a_bounce(:remove)
    covered = new_event(fay, b2, :adult_lost, "2026-07-01")
    tab = sam.open_tab("/to-tell")
    expect tab.texts(css(".group-loss .what > span")) == ["Nest lost at A1"]
    tab.visit("/sponsors/{ada}")
    expect tab.texts(css(".story .headline"))
      == ["A1 Nest lost Jun 2, 2026", "B2 Adult lost Jul 1, 2026"]
    expect tab.texts(css(".story .warning")).size == 1
      and tab.has_text(css(".story li:first-child"), "an admin can waive it")
    tab.click("A draft to start from")
    expect tab.has_text(css(".draft"), "On June 2, 2026, nest A1 was lost.")
    expect tab.count(css("button.link")) == 0

    admin_tab = signed_in("admin").open_tab("/sponsors/{ada}")
    offer = "Waive “Nest lost” at A1, Jun 2, 2026"
    expect admin_tab.texts(css("button.link")) == [offer]
    tell(sam, ada, [covered])
    admin_tab.click(offer)
    admin_tab.type("Why?", " ")
    admin_tab.click("Waive the loss")
    expect admin_tab.is_visible("Say why, in up to 1,000 characters.")
      and tab.is_disabled("Open request for Ada at B2")

    admin_tab.type("Why?", "Wrong nest entered")
    admin_tab.click("Waive the loss")
    expect admin_tab.is_visible("Ada has heard everything so far.")
    expect admin_tab.texts(css(".history li:first-child .words > *")) == [
      "Waived, and not told",
      "Nest lost at A1 Jun 2, 2026",
      "Wrong nest entered",
      "Admin · Mar 1, 2027",
    ]
    admin_tab.click("Open request for Ada at B2")
    expect admin_tab.is_visible("Asked")
  })
}
