// Sponsors and their details.
import calls { Edit }
import unicode
import server/backend { Tx, User }
import server/private_rows { Private }
import ./access
import ./book { Contact, office, Sponsor, Term }
import ./sponsorships
import ./state { State }

export query contact_of(user: User, db: State, id: Text) -> Contact { access.sponsor(db, user, id) }

// Adds a sponsor with their first nest, and returns their id.
export mutation add(
  user: User,
  edit db: State,
  edit tx: Tx,
  contact: Contact,
  nest_id: Text,
  term: Term,
) -> Text {
  id = tx.new_id()
  check_is_not_listed(db, user, id, contact, was: none)
  db.sponsors.insert(id, Private(office, Sponsor { contact }))
  sponsorships.begin(user, edit db, edit tx, id, nest_id, term)
  id
}

export mutation edit_contact(
  user: User,
  edit db: State,
  id: Text,
  change: Edit<Contact>,
) -> Contact {
  was = access.sponsor(db, user, id)
  contact = change.over(was)
  check_is_not_listed(db, user, id, contact, was)
  db.sponsors.put(id, Private(office, Sponsor { contact }))
  contact
}

// Someone who was in the book twice could be asked to renew on one page while a loss was untold on
// the other. `was` is their details before an edit.
fn check_is_not_listed(db: State, user: User, id: Str, contact: Contact, was: Contact?) {
  for (other_id, other) in access.sponsors(db, user) {
    if other_id == id { continue }
    now = match_of(contact, other) else continue
    before = if was is some(earlier) { match_of(earlier, other) } else { none }
    if is_new_match(before, now) { fail calls.invalid(refusal(other, now)) }
  }
}

// What makes two sponsors look like one person.
type Match = by_email | by_address

// A family may share an email or a home, so the name has to match too. Two emails settle it either
// way, whatever the addresses are.
fn match_of(a: Contact, b: Contact) -> Match? {
  if key_of(a.name) != key_of(b.name) { return none }
  if a.email is some(one) and b.email is some(other) {
    return if "{one}".equals_no_case_ascii("{other}") { :by_email } else { none }
  }

  if key_of(a.address) == key_of(b.address) { :by_address } else { none }
}

// A saved pair who already match can be edited, but if they only match by address, they can't be
// given the same email.
table is_new_match(before: Match?, now: Match) -> Bool {
  none              | _           => true
  some(:by_address) | :by_email   => true
  some(:by_address) | :by_address => false
  some(:by_email)   | _           => false
}

fn refusal(listed: Contact, how: Match) -> Text {
  if how is :by_email {
    return "{listed.name} is already in the book with that email. Add the nest on their page."
  }

  place = if listed.address.is_blank() { "with no address" } else { "at that address" }
  "{listed.name} is already in the book {place}. Add the nest on their page, or tell the two apart by name, as with “Jr”."
}

// The letters and digits of a name or an address, in one case. A mark that shows is part of its
// letter, as a vowel is in Hindi.
fn key_of(typed: Str) -> Text {
  var key = ""
  for c in unicode.name_key(typed).chars {
    if unicode.is_word_char(c) and not unicode.is_default_ignorable(c) { key.push_char(c) }
  }

  key
}
