import tasks
import server/scenarios { TestClient }
import ../share/renewal_stage { RenewalStage }
import ./account { signed_in }
import ./amendments
import ./fieldwork
import ./helpers/field_work { found, new_event }
import ./helpers/mailing_work { column_of, flags, mail_everyone, tallies }
import ./helpers/office_work {
  ask, expect_held, newest_line, seen_now, stage_of, to_hear_with_nests, undoing_newest,
}
import ./helpers/sample_book { Book, new_book }
import ./letters
import ./main { play }
import ./outbox
import ./people { invited }
import ./history

with scenarios

fn send(staff: TestClient, id: Str, sponsor_ids: List<Text>, channel: Channel) {
  staff.send(Server.sending.mark_sent(id, sponsor_ids, channel, ""))
}

// The ids of what each letter in a sponsor's history covered, newest letter first.
fn covered(staff: TestClient, sponsor_id: Str) -> List<List<Text>> {
  staff.send(Server.history.of_sponsor(sponsor_id)).filter_map(line => {
    if line.act is :letter(letter) { letter.covered.map(item => item.id) } else { none }
  })
}

test "a sent letter covers what it held, and a later loss goes on holding renewals" {
  play(() => {
    book = new_book()
    Book { fay, sam, a1, ada, bo, .. } = book
    id = mail_everyone(sam)
    _ = new_event(fay, a1, :adult_lost, "2026-12-01")
    signed_in("admin").send(Server.sending.mark_sent(id, [ada, ada], :email, "First round"))

    expect covered(sam, ada) == [[book.a1_eggs, book.b2_eggs, book.chick_lost]]
    line = newest_line(sam, ada)
    expect (line.mailing_name, line.note, line.by) == ("Summer news", "First round", "Admin")
    expect line.act is :letter(letter) and letter.channel is :email
    expect to_hear_with_nests(sam, ada) == ["A1 Adult lost"]
    expect_held(sam, ada, a1)
    expect to_hear_with_nests(sam, bo) == ["A1 2 eggs laid", "A1 Adult lost", "A1 1 chick lost"]
  })
}

test "a withdrawn entry that was sent is corrected, and one that was dropped isn't" {
  play(() => {
    book = new_book()
    Book { fay, sam, a1, ada, bo, .. } = book
    id = mail_everyone(sam)
    fay.send(Server.fieldwork.withdraw(book.chick_lost, "It was hiding"))
    expect flags(sam, id).has(("Bo", :out_of_date))
    send(sam, id, [bo], :post)
    expect covered(sam, bo) == [[book.a1_eggs, book.chick_lost]]
    expect to_hear_with_nests(sam, bo) == ["A1 Correction to “1 chick lost”"]
    ask(sam, bo, a1)

    sam.send(Server.sending.drop(id, [ada]))
    expect to_hear_with_nests(sam, ada) == ["A1 2 eggs laid", "B2 2 eggs laid"]
    expect tallies(sam) == (1, 1, 1)
    expect flags(sam, id).all(it => it.1 is :fresh)
    expect column_of(sam.send(Server.outbox.download(id)), "name") == ["Cy"]
  })
}

test "what was told meanwhile isn't recorded twice, and a stale tick saves nothing" {
  play(() => {
    book = new_book()
    Book { sam, ada, bo, cy, .. } = book
    id = mail_everyone(sam)
    sam.send(Server.letters.mark_told(bo, [book.chick_lost], :phone, ""))
    sam.send(Server.letters.mark_told(cy, [book.b2_eggs], :phone, ""))
    send(sam, id, [bo], :post)
    send(sam, id, [cy], :in_person)
    expect covered(sam, bo) == [[book.a1_eggs], [book.chick_lost]]
    expect covered(sam, cy) == [[book.b2_eggs]]

    refusal = "Nothing was saved. There's no longer a letter waiting for Bo."
    expect send(invited("sue", :supporter), id, [ada, bo], :phone) fails e and e.message == refusal
    expect sam.send(Server.sending.drop(id, [ada, bo])) fails e and e.message == refusal
    expect tallies(sam) == (1, 2, 0) and covered(sam, ada).is_empty()
  })
}

test "an email needs an email, and a letter that's undone doesn't wait again" {
  play(() => {
    book = new_book()
    Book { sam, a1, ada, bo, cy, .. } = book
    id = mail_everyone(sam)
    expect send(sam, id, [ada, bo], :email) fails e
      and e.message == "Nothing was saved. There's no email for Bo."
    expect send(sam, id, [ada, bo, cy], :post) fails e
      and e.message == "Nothing was saved. There's no address for Ada, Cy."
    expect send(sam, id, [], :phone) fails e and e.message == "Tick at least one letter."
    expect tallies(sam) == (3, 0, 0)
    expect mail_everyone(sam) fails e and e.message.contains("already has a letter waiting")

    send(sam, id, [ada], :email)
    undoing = undoing_newest(sam, ada)
    ask(sam, ada, a1)
    sam.send(undoing)
    expect to_hear_with_nests(sam, ada) == ["A1 2 eggs laid", "B2 2 eggs laid", "A1 1 chick lost"]
    expect stage_of(sam, ada) == RenewalStage.asked_and_held
    expect tallies(sam) == (2, 1, 0)
    expect flags(sam, mail_everyone(sam)) == [("Ada", :fresh)]
  })
}

test "news that has stopped being theirs still counts as told, since it went out" {
  play(() => {
    book = new_book()
    Book { fay, sam, a1, bo, .. } = book
    id = mail_everyone(sam)
    signed_in("admin").send(Server.amendments.remove(seen_now(sam, bo, a1)))
    expect flags(sam, id).has(("Bo", :out_of_date))
    send(sam, id, [bo], :post)
    expect covered(sam, bo) == [[book.a1_eggs, book.chick_lost]]
    fay.send(Server.fieldwork.withdraw(book.chick_lost, "It was hiding"))
    expect to_hear_with_nests(sam, bo) == ["A1 Correction to “1 chick lost”"]
  })
}

test "a letter about a loss that has since been corrected doesn't tell the new one" {
  play(() => {
    book = new_book()
    Book { fay, sam, a1, bo, .. } = book
    id = mail_everyone(sam)
    _ = fay.send(
      Server.fieldwork.correct(book.chick_lost, found(:chicks_lost, "2026-12-20", 2), "Both")
    )
    expect flags(sam, id).has(("Bo", :missing_loss))
    send(sam, id, [bo], :post)
    expect to_hear_with_nests(sam, bo) == ["A1 Correction to “1 chick lost”", "A1 2 chicks lost"]
    expect_held(sam, bo, a1)
  })
}

test "a tick for someone who was erased, or isn't in the mailing, saves nothing" {
  play(() => {
    Book { sam, ada, bo, di, .. } = new_book()
    id = mail_everyone(sam)
    signed_in("admin").send(Server.amendments.erase_sponsor(bo))
    expect send(sam, id, [ada, bo, di], :email) fails e
      and e.message
        == "Nothing was saved. There's no longer a letter waiting for an erased sponsor, Di."
    expect tallies(sam) == (2, 0, 0)
  })
}

test "a letter that's sent, dropped and told by hand at once is told at most once" {
  play(() => {
    book = new_book()
    Book { sam, bo, .. } = book
    (id, sue) = (mail_everyone(sam), invited("sue", :supporter))
    simulate(only: [], () => {
      saved = tasks
        .map_index(3, i => match i {
          0 => sam.post_call(Server.sending.mark_sent(id, [bo], :post, ""))
          1 => sue.post_call(Server.sending.drop(id, [bo]))
          else => sue.post_call(Server.letters.mark_told(bo, [book.chick_lost], :phone, ""))
        })
        .map(reply => reply.status() == 200)

      expect saved[0] != saved[1]
      expect tallies(sam) == if saved[0] { (2, 1, 0) } else { (2, 0, 1) }
      told = covered(sam, bo).flat_map(ids => ids)
      expect told
        == if saved[0] { [book.a1_eggs, book.chick_lost][..] } else { [book.chick_lost][..] }
    })
  })
}
