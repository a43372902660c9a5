import server/scenarios { wait }
import ./account { signed_in }
import ./fieldwork
import ./helpers/casts { cast, Cast, fay_and_sam }
import ./helpers/field_work { new_event, new_nest }
import ./helpers/office_work { ask, new_sponsor, seen_now, stage_of, story_of, tell, term, to_hear }
import ./main { play }
import ./sponsors
import ./overview

with scenarios

test "someone who has left is owed the news up to then, and catches up if they come back" {
  play(() => {
    Cast { fay, sam, a1, ada } = cast()
    sam.send(Server.amendments.end(seen_now(sam, ada), ""))
    wait(24h)
    _ = new_event(fay, a1, :eggs_laid, "2027-03-02")
    _ = new_event(fay, a1, :adult_lost, "2027-03-01")
    expect to_hear(sam, ada) == ["Adult lost"] and stage_of(sam, ada) is :ended
    expect ask(sam, ada) fails e and e.message == "That sponsorship has ended. Resume it first."

    sam.send(Server.amendments.resume(seen_now(sam, ada)))
    expect to_hear(sam, ada) == ["Adult lost", "1 egg laid"] and stage_of(sam, ada) is :held
  })
}

test "a sponsorship's last day is the latest date on Earth when it's ended" {
  play(() => {
    Cast { fay, sam, a1, ada } = cast()
    wait(1h)  // It's now March 2 in Kiribati.
    sam.send(Server.amendments.end(seen_now(sam, ada), ""))
    wait(24h)
    _ = new_event(fay, a1, :adult_lost, "2027-03-02")
    _ = new_event(fay, a1, :nest_lost, "2027-03-03")
    expect to_hear(sam, ada) == ["Adult lost"]
  })
}

test "a start can't be moved more than 90 days past a loss that's untold" {
  play(() => {
    (fay, sam) = fay_and_sam()
    a1 = new_nest(fay, "A1")
    _ = new_event(fay, a1, :eggs_laid, "2027-01-05")
    _ = new_event(fay, a1, :nest_lost, "2026-11-03")
    ada = new_sponsor(sam, "Ada", a1)
    too_late = Server.amendments.correct_term(ada, a1, Edit.of(term(), term("2027-02-02")))
    expect sam.send(too_late) fails e and e.message.starts_with("That would leave out a loss")
    _ = sam.send(Server.amendments.correct_term(ada, a1, Edit.of(term(), term("2027-02-01"))))
    expect to_hear(sam, ada) == ["Nest lost"]
  })
}

test "only an admin can remove a sponsorship that has an untold loss" {
  play(() => {
    Cast { fay, sam, a1, ada } = cast()
    bo = new_sponsor(sam, "Bo", a1)
    sam.send(Server.amendments.remove(seen_now(sam, bo)))
    _ = new_event(fay, a1, :nest_lost, "2027-02-01")
    removing = Server.amendments.remove(seen_now(sam, ada))
    expect sam.send(removing) fails e and e.message.contains("only an admin")
    signed_in("admin").send(removing)
    expect to_hear(sam, ada).is_empty() and to_hear(sam, bo).is_empty()
  })
}

test "a correction is still owed once the sponsorship has been removed" {
  play(() => {
    Cast { fay, sam, a1, ada } = cast()
    laid = new_event(fay, a1, :eggs_laid, "2027-01-05")
    loss = new_event(fay, a1, :nest_lost, "2027-02-01")
    tell(sam, ada, [laid, loss])
    fay.send(Server.fieldwork.withdraw(laid, "It was a stone"))
    sam.send(Server.amendments.remove(seen_now(sam, ada)))
    fay.send(Server.fieldwork.withdraw(loss, "Wrong nest"))
    expect to_hear(sam, ada) == ["Correction to “1 egg laid”", "Correction to “Nest lost”"]
    expect sam.send(Server.overview.everyone())[0].urgency is :correction

    tell(sam, ada, story_of(sam, ada).untold.map(item => item.id))
    expect to_hear(sam, ada).is_empty()
  })
}

test "an admin erases one sponsor, and leaves the others alone" {
  play(() => {
    Cast { fay, sam, a1, ada } = cast()
    (bo, loss) = (new_sponsor(sam, "Bo", a1), new_event(fay, a1, :nest_lost, "2027-02-01"))
    tell(sam, ada, [loss])
    tell(sam, bo, [loss])
    expect sam.send(Server.amendments.erase_sponsor(ada)) fails e and e.kind is :forbidden
    signed_in("admin").send(Server.amendments.erase_sponsor(ada))
    expect sam.send(Server.sponsors.contact_of(ada)) fails e and e.kind is :not_found
    expect sam.send(Server.history.of_sponsor(ada)).is_empty()
    expect sam.send(Server.sponsorships.of_sponsor(ada)).is_empty()
    expect sam.send(Server.history.of_sponsor(bo)).size == 2 and to_hear(sam, bo).is_empty()
  })
}
