// A letter about a loss is undone after its sponsorship has changed.
import calls { Edit, Seen }
import server/scenarios { TestClient, kill, start }
import ../account { signed_in }
import ../amendments
import ../fieldwork { day, new_event, new_nest }
import ../history
import ../letters { tell, to_hear }
import ../main { play }
import ../overview
import ../people { invited }
import ../renewals
import ../sponsors { new_sponsor, term }
import ../sponsorships { Standing }

with scenarios

data Office { fay: TestClient, sam: TestClient, b1: Text, b2: Text, flo: Text, loss: Text }

type Change = redate | remove

// Flo sponsors B1 and B2. One letter covers B1's eggs and its loss. Sam then changes B1 so that it
// covers neither, and undoes the letter.
fn after_a_bounce(change: Change) -> Office {
  (fay, sam) = (invited("fay", :field), invited("sam", :supporter))
  (b1, b2, first_term) =
    (new_nest(fay, "B1"), new_nest(fay, "B2"), term("2026-02-01", "2027-02-01"))
  flo = new_sponsor(sam, "Flo", b1, "2026-02-01", "2027-02-01")
  sam.send(Server.sponsorships.add(flo, b2, first_term))
  laid = new_event(fay, b1, :eggs_laid, "2026-05-20")
  loss = new_event(fay, b1, :nest_lost, "2026-06-02")
  tell(sam, flo, [laid, loss])
  undoing = Server.letters.undo(flo, sam.send(Server.history.of_sponsor(flo))[0].id)
  office = Office { fay, sam, b1, b2, flo, loss }
  match change {
    :redate => {
      moved = Edit.of(first_term, term("2026-12-01", "2027-02-01"))
      _ = sam.send(Server.amendments.correct_term(flo, b1, moved))
    }
    :remove => sam.send(Server.amendments.remove(office.seen(b1)))
  }

  sam.send(undoing)
  office
}

fn Office.seen(self, nest_id: Str) -> Seen<Standing> {
  theirs = @sam.send(Server.sponsorships.of_sponsor(@flo)).map(it => it.standing)
  Seen.of(copy (theirs.first_where(it => it.nest_id == nest_id) else panic("that nest isn't hers")))
}

fn Office.ask(self, nest_id: Str) { @sam.send(Server.renewals.open_request(@seen(nest_id))) }

fn Office.expect_held(self, nest_id: Str) {
  expect @ask(nest_id) fails e and e.message.starts_with("Flo hasn't been told of a loss.")
}

test "a bounced letter's loss comes back alone, and holds every renewal until it's told" {
  play(() => {
    change = each(Change.redate, Change.remove)
    office = after_a_bounce(change)
    Office { sam, b1, b2, flo, loss, .. } = office
    kill()
    start([])
    expect to_hear(sam, flo) == ["Nest lost"]
    expect sam.send(Server.overview.everyone()).map(it => (it.urgency, it.lead?.id))
      == [(:loss, some(loss))]

    theirs: List<Text> = if change is :redate { [b1, b2] } else { [b2] }
    for nest_id in theirs { office.expect_held(nest_id) }
    tell(sam, flo, [loss])
    for nest_id in theirs { office.ask(nest_id) }
  })
}

test "a bounced loss stays owed through other changes, and only an admin's removal clears it" {
  play(() => {
    office = after_a_bounce(:redate)
    Office { sam, b1, b2, flo, .. } = office
    sam.send(Server.renewals.record(office.seen(b1), day("2028-02-01"), ""))
    sam.send(Server.amendments.end(office.seen(b1), ""))
    removing = Server.amendments.remove(office.seen(b1))
    expect sam.send(removing) fails e and e.message.contains("only an admin")
    office.expect_held(b2)

    signed_in("admin").send(removing)
    expect to_hear(sam, flo).is_empty()
    office.ask(b2)
  })
}

test "a bounced loss that's withdrawn isn't owed, but can be ticked if someone had written again" {
  play(() => {
    office = after_a_bounce(:remove)
    Office { fay, sam, b2, flo, loss, .. } = office
    fay.send(Server.fieldwork.withdraw(loss, "It was B7"))
    expect to_hear(sam, flo).is_empty()
    office.ask(b2)

    tell(sam, flo, [loss])
    expect to_hear(sam, flo) == ["Correction to “Nest lost”"]
  })
}
