import email { Email }
import tasks
import server/scenarios { TestClient }
import ./helpers/casts { cast, Cast }
import ./helpers/field_work { new_nest }
import ./helpers/office_work { change_contact, new_sponsor, term }
import ./main { play }
import ./people { invited }

with scenarios

test "a sponsor can have several nests, but each only once" {
  play(() => {
    Cast { fay, sam, a1, ada } = cast()
    sam.send(Server.sponsorships.add(ada, new_nest(fay, "B2"), term()))
    expect sam.send(Server.sponsorships.add(ada, a1, term())) fails e
      and e.message == "Nest A1 is already on Ada's page."
    expect sam.send(Server.sponsorships.of_sponsor(ada)).map(it => "{it.nest.code}") == ["A1", "B2"]
  })
}

test "a sponsorship needs a real nest and sensible dates" {
  play(() => {
    Cast { sam, a1, .. } = cast()
    expect new_sponsor(sam, "Bo", "nowhere") fails e and e.message == "There's no such nest."
    expect new_sponsor(sam, "Bo", a1, starts: "2027-03-05") fails e and e.field == "starts"
    expect new_sponsor(sam, "Bo", a1, paid_until: "2026-10-01") fails e and e.field == "paid_until"
  })
}

test "nobody is entered twice, but a family can share an address" {
  play(() => {
    Cast { sam, a1, .. } = cast()
    bo = Contact { name: "Bo Lind", email: Email.read("lind@example.com") }
    _ = sam.send(Server.sponsors.add(bo, a1, term()))
    _ = sam.send(Server.sponsors.add(Contact { ..bo, name: "Cy Lind" }, a1, term()))
    again = Contact { name: "bo lind ", email: Email.read("Lind@example.com") }
    expect sam.send(Server.sponsors.add(again, a1, term())) fails e
      and e.message.starts_with("Bo Lind is already in the book")
  })
}

fn add_at(staff: TestClient, nest_id: Str, contact: Contact) -> Text {
  staff.send(Server.sponsors.add(contact, nest_id, term(paid_until: "2027-02-01")))
}

const di_is_listed = "Di Marsh is already in the book at that address. Add the nest on their page, or tell the two apart by name, as with “Jr”."

test "a postal sponsor isn't entered twice, by adding or by an edit" {
  play(() => {
    Cast { sam, a1, .. } = cast()
    _ = add_at(sam, a1, Contact { name: "Di Marsh", address: "4 Quay St,\nOamaru" })
    for email in [none, Email.read("di@example.com")] {
      again = Contact { name: "di marsh", email, address: "4 quay st. oamaru" }
      expect add_at(sam, a1, again) fails e and e.message == di_is_listed
    }

    next_door = Contact { name: "Di Marsh", address: "5 Quay St, Oamaru" }
    moved = Contact { ..next_door, address: "4 Quay St, Oamaru" }
    moving = Server.sponsors.edit_contact(add_at(sam, a1, next_door), Edit.of(next_door, moved))
    expect sam.send(moving) fails e and e.message == di_is_listed
    _ = add_at(sam, a1, Contact { ..moved, name: "Di Marsh Jr" })
  })
}

test "a name's apostrophes and spaces don't make a second sponsor" {
  play(() => {
    Cast { sam, a1, .. } = cast()
    ada = Contact { name: "Ada O'Neil", email: Email.read("ada@example.com") }
    _ = add_at(sam, a1, ada)
    listed = "Ada O'Neil is already in the book with that email. Add the nest on their page."
    for again in [
      Contact { ..ada, name: "Ada O’Neil" },
      Contact { ..ada, name: "ada  oneil" },
      Contact { ..ada, name: "Ada\u{a0}O'Neil" },
    ] {
      expect add_at(sam, a1, again) fails e and e.message == listed
    }

    junior = Contact { ..ada, name: "Ada O'Neil Jr" }
    renaming = Edit.of(junior, Contact { ..ada, name: "Ada O’Neil" })
    expect sam.send(Server.sponsors.edit_contact(add_at(sam, a1, junior), renaming)) fails e
      and e.message == listed

    bo = Contact { name: "Bo Lind", address: "4 Quay St" }
    _ = add_at(sam, a1, bo)
    expect add_at(sam, a1, Contact { ..bo, name: "Bo  Lind" }) fails e
      and e.message.starts_with("Bo Lind is already in the book at that address.")
  })
}

test "two emails tell namesakes apart, but two blank addresses don't" {
  play(() => {
    Cast { sam, a1, .. } = cast()
    for email in ["al@example.com", "reed@example.com"] {
      _ = add_at(sam, a1, Contact {
        name: "Al Reed",
        email: Email.read(email),
        address: "1 Tyne St",
      })
    }

    _ = add_at(sam, a1, Contact { name: "Cy Lowe" })
    expect add_at(sam, a1, Contact { name: "Cy Lowe" }) fails e
      and e.message.starts_with("Cy Lowe is already in the book")
  })
}

test "namesakes at one address can't lose the email that tells them apart" {
  play(() => {
    Cast { sam, a1, .. } = cast()
    al = Contact { name: "Al Reed", email: Email.read("al@example.com"), address: "1 Tyne St" }
    _ = add_at(sam, a1, al)
    second = add_at(sam, a1, Contact { ..al, email: Email.read("reed@example.com") })
    expect change_contact(sam, second, it => { it.email = none }) fails e
      and e.message.starts_with("Al Reed is already in the book at that address.")
  })
}

test "of two people who enter one postal sponsor at once, only one succeeds" {
  play(() => {
    Cast { sam, a1, .. } = cast()
    adding = Server.sponsors.add(Contact { name: "Di Marsh", address: "4 Quay St" }, a1, term())
    staff = [sam, invited("sue", :supporter)]
    replies = tasks.map_index(2, i => staff[i].post_call(adding))
    expect replies.count(reply => reply.contains("is already in the book")) == 1
  })
}

test "an edit of someone's details doesn't overwrite a newer one" {
  play(() => {
    Cast { sam, ada, .. } = cast()
    was = Contact { name: "Ada" }
    _ = sam.send(Server.sponsors.edit_contact(ada, Edit.of(was, Contact { name: "Ada Roy" })))
    expect sam.send(Server.sponsors.edit_contact(ada, Edit.of(was, Contact {
      name: "Ava",
    }))) fails e and e.code == "changed_elsewhere"
  })
}
