import tasks
import server/scenarios { TestClient }
import ./account { signed_in }
import ./amendments
import ./fieldwork
import ./helpers/mailing_work { mail_everyone, tallies }
import ./helpers/office_work { expect_held, seen_now, tell, to_hear_with_nests }
import ./helpers/sample_book { Book, new_book }
import ./main { play }
import ./people { invited }

with scenarios

fn offered(staff: TestClient, chosen: Audience) -> List<Text> {
  staff.send(Server.mailings.audience(chosen)).map(it => it.name).sorted()
}

test "a mailing is for everyone with news, those with a loss, or those with news from a nest" {
  play(() => {
    book = new_book()
    Book { fay, sam, a1, b2, bo, .. } = book
    expect offered(sam, :everyone) == ["Ada", "Bo", "Cy"]
    expect offered(sam, :losses) == ["Ada", "Bo"]
    expect offered(sam, :nest(b2)) == ["Ada", "Cy"]

    // It goes by their story, and not by what they sponsor now.
    tell(sam, bo, [book.chick_lost])
    sam.send(Server.amendments.remove(seen_now(sam, bo, a1)))
    expect offered(sam, :nest(a1)) == ["Ada"]
    fay.send(Server.fieldwork.withdraw(book.chick_lost, "It was hiding"))
    expect offered(sam, :nest(a1)) == ["Ada", "Bo"]
    expect offered(sam, :losses).is_empty()
  })
}

test "a letter is the draft of a whole story, and preparing it tells nobody anything" {
  play(() => {
    book = new_book()
    Book { sam, ada, cy, b2, .. } = book
    id = sam.send(Server.mailings.prepare([ada, cy], "From B2")).id
    expect sam.send(Server.mailings.words_of(id, ada)) == """
      Dear Ada,

      I'm writing with news from the colony, and I'm sorry to say that it includes a loss.

      On November 5, 2026, two eggs were laid at nest A1.

      On November 8, 2026, two eggs were laid at nest B2.

      On December 20, 2026, one chick was lost at nest A1.

      Thank you for caring about these penguins.

      sam
      """

    expect to_hear_with_nests(sam, ada) == ["A1 2 eggs laid", "B2 2 eggs laid", "A1 1 chick lost"]
    expect sam.send(Server.overview.everyone())
        .map(it => (it.name, it.urgency, it.has_letter_waiting))
      == [
        ("Bo", :loss, false), ("Ada", :loss, true), ("Cy", :news, true), ("Di", :up_to_date, false),
      ]
    expect_held(sam, ada, b2)
  })
}

test "whoever has a letter waiting or nothing to hear is left out, and an empty mailing is refused" {
  play(() => {
    Book { sam, ada, bo, cy, di, .. } = new_book()
    for nobody in [List<Text>(), [di], ["nobody"]] {
      expect sam.send(Server.mailings.prepare(nobody, "Empty")) fails e
        and e.message == "There's nobody to write to, so no mailing was made."
    }

    expect sam.send(Server.mailings.prepare([ada, ada], "First")).left_out == 0
    expect signed_in("admin").send(Server.mailings.prepare([ada, bo, cy, di], "Second")).left_out
      == 2
    expect mail_everyone(sam) fails e
      and e.message == "Everyone that you chose already has a letter waiting."

    expect sam.send(Server.mailings.list()).map(it => (it.name, it.by, it.waiting))
      == [("Second", "Admin", 2), ("First", "sam", 1)]
    expect [ada, bo, di].map(id => sam.send(Server.mailings.waiting_for(id))?.name else "")
      == ["First", "Second", ""]
  })
}

test "two people who prepare at once give nobody two letters" {
  play(() => {
    Book { sam, ada, bo, cy, .. } = new_book()
    sue = invited("sue", :supporter)
    simulate(only: [], () => {
      _ = tasks.map_index(2, i => if i == 0 {
        sam.send(Server.mailings.prepare([ada, bo], "Sam's"))
      } else {
        sue.send(Server.mailings.prepare([bo, cy], "Sue's"))
      })

      expect sam.send(Server.mailings.list()).map(it => it.waiting) == [1, 2]
    })
  })
}

test "erasing a sponsor erases their letter, and nobody else's" {
  play(() => {
    Book { sam, ada, bo, .. } = new_book()
    id = mail_everyone(sam)
    signed_in("admin").send(Server.amendments.erase_sponsor(bo))
    expect sam.send(Server.mailings.words_of(id, bo)) fails e and e.kind is :not_found
    expect sam.send(Server.mailings.words_of(id, ada)).starts_with("Dear Ada,")
    expect tallies(sam) == (2, 0, 0)
  })
}
