// Adds and edits sponsors whose details are alike, in a book that may already have someone twice.
// Nobody may gain a second page, and nobody else may be turned away.
import calls { Edit }
import email { Email }
import server/private_rows { Private }
import server/scenarios { TestClient }
import ../account { signed_in }
import ../book { Contact, office, Sponsor }
import ../helpers/field_work { day, new_event, new_nest }
import ../helpers/office_work { ask, seen_now, stage_of, tell, term }
import ../main { play_with_saved }
import ../overview
import ../renewals
import ../sponsors
import ../sponsorships
import ../state { State }

with scenarios

// Each table says by hand which ways of typing mean the same. An earlier release told apart the
// names whose `spelling` differs.
table Name  | typed: Str                | person: Int | spelling: Int {
  di        | "Di O'Marsh"              | 0           | 0
  di_small  | " di o'marsh"             | 0           | 0
  di_curly  | "Di O’Marsh"              | 0           | 1
  di_spaced | "Di  O Marsh"             | 0           | 2
  di_hidden | "DI\u{a0}O\u{200b}MARSH." | 0           | 3
  junior    | "Di O'Marsh Jr"           | 1           | 4
  second    | "Di O'Marsh 2"            | 2           | 5
  accented  | "Dí O'Marsh"              | 3           | 6
}

table Address    | typed: Str                  | place: Int {
  blank          | ""                          | 0
  dash           | " —\n"                      | 0
  quay           | "4 Quay St,\nOamaru"        | 1
  quay_small     | "4 quay st. oamaru"         | 1
  next_door      | "5 Quay St, Oamaru"         | 2
  spelled_out    | "4 Quay Street, Oamaru"     | 3
  greek          | "Οδός Ερμού 4"              | 4
  greek_capitals | "ΟΔΌΣ «ΕΡΜΟΎ», 4"           | 4
  other_greek    | "Οδός Αθηνάς 4"             | 5
  german         | "Mühlstraße 4"              | 6
  german_apart   | "MU\u{308}HLSTRASSE\u{a0}4" | 6
  hindi          | "४ राम पथ"                  | 7
  hindi_starred  | "४, राम पथ ⭐\u{fe0f}"      | 7
  other_vowel    | "४ रोम पथ"                  | 8
  other_digit    | "५ राम पथ"                  | 9
}

table Mail    | typed: Str       | box: Int {
  missing     | ""               | 0
  di          | "di@example.com" | 1
  di_capitals | "DI@example.com" | 1
  other       | "jr@example.com" | 2
}

data Person { name: Name = :di, address: Address = :quay, mail: Mail = :missing }

fn share_email(a: Person, b: Person) -> Bool {
  a.name.person == b.name.person and a.mail is not :missing and a.mail.box == b.mail.box
}

fn share_address(a: Person, b: Person) -> Bool {
  emails_differ = a.mail is not :missing and b.mail is not :missing and a.mail.box != b.mail.box
  a.name.person == b.name.person and a.address.place == b.address.place and not emails_differ
}

type Pick = Int where 0 <= it <= 5
type Step = add(Person) | change(Pick, Person) | move(Pick, Address) | change_notes(Pick)

test "a sponsor is refused just if they'd newly match another" (
  saved: [Person; 3],
  run: [Step; 12],
) {
  set_time_limit(2m)
  play_both(saved, run)
}

test "addresses match by their letters and digits alone, in any script and any case" {
  first = Address.all[each(0..Address.all.size)]
  play_both([Person { address: first }], Address.all.map(address => :add(Person { address })))
}

test "names match by their letters and digits alone too" {
  (first, mail) = (Name.all[each(0..Name.all.size)], each(Mail.missing, Mail.di))
  play_both([Person { name: first, mail }], Name.all.map(name => :add(Person { name, mail })))
}

test "a saved pair who share an email can be edited, until an edit tells them apart" {
  (di, curly) = (Person { mail: :di }, Person { name: :di_curly, address: :next_door, mail: :di })
  play_both(
    [di, curly],
    [
      :move(0, :greek),
      :move(1, :greek),
      :add(curly),
      :change(1, Person { ..curly, address: :greek, mail: each(Mail.missing, Mail.other) }),
      :change(1, curly),
    ],
  )
}

test "a pair that's already in the book can be edited, but not joined by a third" {
  di = Person {}
  play_both(
    [di, di],
    [
      :change_notes(0),
      :change_notes(1),
      :move(0, :quay_small),
      :add(di),
      :change(0, Person { mail: :di }),
      :change(1, Person { mail: :di_capitals }),
      :move(1, :next_door),
      :move(1, :quay),
    ],
  )
}

test "a saved pair who only now match can each be told and renewed" {
  pages: List<Page> = [
    Page { id: "straight", person: Person { mail: :di } },
    Page { id: "curly", person: Person { name: :di_curly, mail: :di } },
  ]

  play_with_saved(
    db => fill(edit db, pages),
    () => {
      admin = signed_in("admin")
      a1 = new_nest(admin, "A1")
      loss = new_event(admin, a1, :nest_lost, "2027-02-01")
      for page in pages {
        admin.send(Server.sponsorships.add(page.id, a1, term()))
        tell(admin, page.id, [loss])
        ask(admin, page.id)
        admin.send(Server.renewals.record(seen_now(admin, page.id), day("2028-03-31"), ""))
        expect stage_of(admin, page.id) is :paid_up
      }
    },
  )
}

data Page { id: Text, person: Person, notes: Text = "" }

fn Page.contact(self) -> Contact {
  Contact {
    name: @person.name.typed,
    email: Email.read(@person.mail.typed),
    address: @person.address.typed,
    notes: @notes,
  }
}

data Book { admin: TestClient, nest_id: Text, pages: List<Page> }

// An earlier release let in any of `saved` but one with the same spelling and email as another.
fn play_both(saved: [Person], run: [Step]) {
  var pages = List<Page>()
  for i, person in saved {
    is_twin = pages.any(
      it => it.person.name.spelling == person.name.spelling and share_email(it.person, person)
    )
    if is_twin { continue }
    pages.push(Page { id: "saved {i}", person })
  }

  play_with_saved(
    db => fill(edit db, pages),
    () => {
      admin = signed_in("admin")
      var book = Book { admin, nest_id: new_nest(admin, "A1"), pages }
      for step in run {
        match step {
          :add(person) => book.add(person)
          :change(pick, person) => book.change(pick, _ => person)
          :move(pick, address) => book.change(pick, was => Person { ..was, address })
          :change_notes(pick) => book.change(pick, was => was)
        }
      }

      expect admin.send(Server.overview.everyone()).size == book.pages.size
      for page in book.pages {
        expect admin.send(Server.sponsors.contact_of(page.id)) == page.contact()
      }
    },
  )
}

fn fill(edit db: State, pages: [Page]) {
  for page in pages {
    db.sponsors.insert(page.id, Private(office, Sponsor { contact: page.contact() }))
  }
}

fn Book.add(edit self, person: Person) {
  adding = Server.sponsors.add(Page { id: "", person }.contact(), @nest_id, term())
  if @pages.any(it => share_email(it.person, person) or share_address(it.person, person)) {
    expect @admin.send(adding) fails e and e.message.contains("is already in the book")
  } else {
    @pages.push(Page { id: @admin.send(adding), person })
  }
}

// Every edit changes their notes too.
fn Book.change(edit self, pick: Pick, changed: fn(Person) -> Person) {
  was = copy @pages[pick % @pages.size]
  now = Page { ..was, person: changed(was.person), notes: "{was.notes}More. " }
  editing = Server.sponsors.edit_contact(was.id, Edit.of(was.contact(), now.contact()))
  is_new_match = @pages.filter(it => it.id != was.id).any(it => {
    not share_email(it.person, was.person)
      and (share_email(it.person, now.person)
        or (share_address(it.person, now.person) and not share_address(it.person, was.person)))
  })

  if is_new_match {
    expect @admin.send(editing) fails e and e.message.contains("is already in the book")
  } else {
    _ = @admin.send(editing)
    @pages[pick % @pages.size] = now
  }
}
