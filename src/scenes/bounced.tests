// A letter about a loss is undone after its sponsorship has changed.
import calls { Edit, Seen }
import tasks
import test_tabs { css }
import server/scenarios { TestClient, kill, start }
import ../../share/events { Report }
import ../account { signed_in }
import ../amendments
import ../fieldwork
import ../helpers/field_work { day, found, new_event, new_nest }
import ../helpers/office_work {
  ask, expect_held, new_sponsor, newest_line, seen_now, story_of, tell, term, to_hear,
  to_hear_with_nests, undoing_newest,
}
import ../helpers/sample_book { Book, new_book }
import ../history
import ../letters
import ../main { play }
import ../overview
import ../people { invited }
import ../renewals
import ../sponsorships { Standing }

with scenarios, test_tabs

data Office { fay: TestClient, sam: TestClient, b1: Text, b2: Text, flo: Text, loss: Text }

type Change = redate | remove

// Flo sponsors B1 and B2. One letter covers B1's eggs and its loss. Sam then changes B1 so that it
// covers neither, and undoes the letter.
fn after_a_bounce(change: Change) -> Office {
  (fay, sam) = (invited("fay", :field), invited("sam", :supporter))
  (b1, b2, first_term) =
    (new_nest(fay, "B1"), new_nest(fay, "B2"), term("2026-02-01", "2027-02-01"))
  flo = new_sponsor(sam, "Flo", b1, "2026-02-01", "2027-02-01")
  sam.send(Server.sponsorships.add(flo, b2, first_term))
  laid = new_event(fay, b1, :eggs_laid, "2026-05-20")
  loss = new_event(fay, b1, :nest_lost, "2026-06-02")
  tell(sam, flo, [laid, loss])
  undoing = undoing_newest(sam, flo)
  office = Office { fay, sam, b1, b2, flo, loss }
  match change {
    :redate => {
      moved = Edit.of(first_term, term("2026-12-01", "2027-02-01"))
      _ = sam.send(Server.amendments.correct_term(flo, b1, moved))
    }
    :remove => sam.send(Server.amendments.remove(seen_now(sam, flo, b1)))
  }

  sam.send(undoing)
  office
}

test "a bounced letter's loss comes back alone, and holds every renewal until it's told" {
  play(() => {
    change = each(Change.redate, Change.remove)
    office = after_a_bounce(change)
    Office { sam, b1, b2, flo, loss, .. } = office
    kill()
    start([])
    expect to_hear(sam, flo) == ["Nest lost"]
    expect sam.send(Server.overview.everyone()).map(it => (it.urgency, it.lead?.id))
      == [(:loss, some(loss))]

    theirs: List<Text> = if change is :redate { [b1, b2] } else { [b2] }
    for nest_id in theirs { expect_held(sam, flo, nest_id) }
    tell(sam, flo, [loss])
    for nest_id in theirs { ask(sam, flo, nest_id) }
  })
}

test "a bounced loss stays owed through other changes, and only an admin's removal clears it" {
  play(() => {
    office = after_a_bounce(:redate)
    Office { sam, b1, b2, flo, .. } = office
    sam.send(Server.renewals.record(seen_now(sam, flo, b1), day("2028-02-01"), ""))
    sam.send(Server.amendments.end(seen_now(sam, flo, b1), ""))
    removing = Server.amendments.remove(seen_now(sam, flo, b1))
    expect sam.send(removing) fails e and e.message.contains("only an admin")
    expect_held(sam, flo, b2)

    signed_in("admin").send(removing)
    expect to_hear(sam, flo).is_empty()
    ask(sam, flo, b2)
  })
}

test "a bounced loss that's withdrawn isn't owed, but can be ticked if someone had written again" {
  play(() => {
    office = after_a_bounce(:remove)
    Office { fay, sam, b2, flo, loss, .. } = office
    fay.send(Server.fieldwork.withdraw(loss, "It was B7"))
    expect to_hear(sam, flo).is_empty()
    ask(sam, flo, b2)

    tell(sam, flo, [loss])
    expect to_hear(sam, flo) == ["Correction to “Nest lost”"]
  })
}

test "a loss that corrects a bounced one is owed in its place, however often it's corrected" {
  play(() => {
    office = after_a_bounce(each(Change.redate, Change.remove))
    Office { fay, sam, b2, flo, loss, .. } = office
    second = fay.send(Server.fieldwork.correct(loss, found(:nest_lost, "2026-06-03"), "Wrong day"))
    expect to_hear(sam, flo) == ["Nest lost"]
    third =
      fay.send(Server.fieldwork.correct(second, found(:eggs_lost, "2026-06-03"), "One is left"))

    // Nor does it help to say that she has heard the first version.
    tell(sam, flo, [loss])
    expect to_hear(sam, flo) == ["Correction to “Nest lost”", "1 egg lost"]
    expect_held(sam, flo, b2)
    tell(sam, flo, [third])
    ask(sam, flo, b2)
  })
}

// Ada is told everything and A1 is removed. Her letter is undone, and its loss is corrected before
// or after that. Returns the new entry's id.
fn bounce_and_correct(book: Book, report: Report) -> Text {
  Book { fay, sam, ada, .. } = book
  tell(sam, ada, [book.a1_eggs, book.b2_eggs, book.chick_lost])
  undoing = undoing_newest(sam, ada)
  sam.send(Server.amendments.remove(seen_now(sam, ada, book.a1)))
  is_undone_first = each(true, false)
  if is_undone_first { sam.send(undoing) }
  id = fay.send(Server.fieldwork.correct(book.chick_lost, report, "Looked again"))
  if not is_undone_first { sam.send(undoing) }
  id
}

test "a loss that's corrected before or after the undo holds renewals until it's told or waived" {
  play(() => {
    book = new_book()
    Book { sam, ada, b2, .. } = book
    both = bounce_and_correct(book, found(:chicks_lost, "2026-12-20", 2))
    expect to_hear_with_nests(sam, ada) == ["B2 2 eggs laid", "A1 2 chicks lost"]
    expect_held(sam, ada, b2)
    if each(true, false) {
      tell(sam, ada, [both])
    } else {
      signed_in("admin").send(Server.amendments.waive(ada, both, "Wrong nest entered"))
    }

    expect to_hear_with_nests(sam, ada) == ["B2 2 eggs laid"]
    ask(sam, ada, b2)
  })
}

test "a field note that corrects a bounced loss isn't owed" {
  play(() => {
    book = new_book()
    _ = bounce_and_correct(book, found(:field_note, "2026-12-20", note: "It was hiding."))
    expect to_hear_with_nests(book.sam, book.ada) == ["B2 2 eggs laid"]
    ask(book.sam, book.ada, book.b2)
  })
}

test "nor is a loss that corrects that field note" {
  play(() => {
    book = new_book()
    note = bounce_and_correct(book, found(:field_note, "2026-12-20", note: "It was hiding."))
    _ = book.fay.send(
      Server.fieldwork.correct(note, found(:chicks_lost, "2026-12-20"), "It's gone")
    )
    expect to_hear_with_nests(book.sam, book.ada) == ["B2 2 eggs laid"]
    ask(book.sam, book.ada, book.b2)
  })
}

test "a bounced loss that's told again and then corrected has its replacement owed too" {
  play(() => {
    office = after_a_bounce(each(Change.redate, Change.remove))
    Office { fay, sam, b2, flo, loss, .. } = office
    tell(sam, flo, [loss])
    second = fay.send(Server.fieldwork.correct(loss, found(:nest_lost, "2026-06-03"), "Wrong day"))
    expect to_hear(sam, flo).sorted() == ["Correction to “Nest lost”", "Nest lost"]
    expect_held(sam, flo, b2)
    signed_in("admin").send(Server.amendments.waive(flo, second, "Wrong nest entered"))
    ask(sam, flo, b2)
  })
}

fn Office.waive(self, staff: TestClient, sponsor_id: Str) {
  staff.send(Server.amendments.waive(sponsor_id, @loss, "Wrong nest entered"))
}

test "only an admin waives a bounced loss, with a reason, and only where no sponsorship covers it" {
  play(() => {
    office = after_a_bounce(:remove)
    Office { fay, sam, b1, b2, flo, loss } = office
    (admin, gus) = (signed_in("admin"), new_sponsor(sam, "Gus", b1, "2026-02-01", "2027-02-01"))
    for staff in [copy sam, copy fay] {
      expect office.waive(staff, flo) fails e and e.message == "Only an admin can waive a loss."
    }

    for blank in ["", " ", "\u{3000}"] {
      body = `{"sponsor_id": "` + flo + `", "event_id": "` + loss + `", "reason": "` + blank + `"}`
      expect admin.post("/_calls/amendments/waive", body).contains("Say why")
    }

    expect_held(sam, flo, b2)
    office.waive(admin, flo)
    expect to_hear(sam, flo).is_empty()
    line = newest_line(sam, flo)
    expect line.act is :waiver(waived) and waived.id == loss
    expect (line.by, line.note) == ("Admin", "Wrong nest entered")
    ask(sam, flo, b2)

    expect office.waive(admin, gus) fails e
      and e.message == "One of Gus's sponsorships covers that, so it can't be waived."
    expect to_hear(sam, gus) == ["1 egg laid", "Nest lost"]
  })
}

test "a waived loss is untold again once a sponsorship covers it" {
  play(() => {
    office = after_a_bounce(:remove)
    Office { sam, b1, b2, flo, .. } = office
    office.waive(signed_in("admin"), flo)
    sam.send(Server.sponsorships.add(flo, b1, term("2026-02-01", "2027-02-01")))
    expect to_hear(sam, flo) == ["1 egg laid", "Nest lost"]
    for nest_id in [b1, b2] { expect_held(sam, flo, nest_id) }
  })
}

test "no correction is owed for a waived loss that's withdrawn" {
  play(() => {
    office = after_a_bounce(:remove)
    office.waive(signed_in("admin"), office.flo)
    office.fay.send(Server.fieldwork.withdraw(office.loss, "It was B7"))
    story = story_of(office.sam, office.flo)
    expect story.untold.is_empty() and story.withdrawn.is_empty()
  })
}

test "a waived loss stays waived when it's corrected" {
  play(() => {
    office = after_a_bounce(:remove)
    office.waive(signed_in("admin"), office.flo)
    _ = office.fay.send(
      Server.fieldwork.correct(office.loss, found(:eggs_lost, "2026-06-02"), "Typo")
    )
    expect to_hear(office.sam, office.flo).is_empty()
    ask(office.sam, office.flo, office.b2)
  })
}

test "a loss that's waived and told at once ends up as one or the other" {
  play(() => {
    Office { sam, flo, loss, .. } = after_a_bounce(:remove)
    admin = signed_in("admin")
    lines = sam.send(Server.history.of_sponsor(flo)).size
    simulate(only: [], () => {
      replies = tasks.map_index(2, i => if i == 0 {
        admin.post_call(Server.amendments.waive(flo, loss, "Wrong nest entered"))
      } else {
        sam.post_call(Server.letters.mark_told(flo, [loss], :phone, ""))
      })

      expect replies.count(reply => reply.status() == 200) == 1
      expect sam.send(Server.history.of_sponsor(flo)).size == lines + 1
      expect to_hear(sam, flo).is_empty()
    })
  })
}

test "the page shows a bounced loss to everyone, and lets an admin waive just that" {
  play(() => {
    Office { fay, sam, b2, flo, .. } = after_a_bounce(:remove)
    covered = new_event(fay, b2, :adult_lost, "2026-07-01")
    tab = sam.open_tab("/to-tell")
    expect tab.texts(css(".group-loss .what > span")) == ["Nest lost at B1"]
    tab.visit("/sponsors/{flo}")
    expect tab.texts(css(".story .headline"))
      == ["B1 Nest lost Jun 2, 2026", "B2 Adult lost Jul 1, 2026"]
    expect tab.texts(css(".story .warning")).size == 1
      and tab.has_text(css(".story li:first-child"), "an admin can waive it")
    tab.click("A draft to start from")
    expect tab.has_text(css(".draft"), "On June 2, 2026, nest B1 was lost.")
    expect tab.count(css("button.link")) == 0

    admin_tab = signed_in("admin").open_tab("/sponsors/{flo}")
    offer = "Waive “Nest lost” at B1, Jun 2, 2026"
    expect admin_tab.texts(css("button.link")) == [offer]
    tell(sam, flo, [covered])
    admin_tab.click(offer)
    admin_tab.type("Why?", " ")
    admin_tab.click("Waive the loss")
    expect admin_tab.is_visible("Say why, in up to 1,000 characters.")
      and tab.is_disabled("Open request for Flo at B2")

    admin_tab.type("Why?", "Wrong nest entered")
    admin_tab.click("Waive the loss")
    expect admin_tab.is_visible("Flo has heard everything so far.")
    expect admin_tab.texts(css(".history li:first-child .words > *")) == [
      "Waived, and not told",
      "Nest lost at B1 Jun 2, 2026",
      "Wrong nest entered",
      "Admin · Mar 1, 2027",
    ]
    admin_tab.click("Open request for Flo at B2")
    expect admin_tab.is_visible("Asked")
  })
}
