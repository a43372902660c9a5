// Sponsors and their details.
import calls { Edit }
import unicode
import server/backend { Tx, User }
import server/private_rows { Private }
import ./access
import ./book { Contact, office, Sponsor, Term }
import ./sponsorships
import ./state { State }

export query contact_of(user: User, db: State, id: Text) -> Contact { access.sponsor(db, user, id) }

// Adds a sponsor with their first nest, and returns their id.
export mutation add(
  user: User,
  edit db: State,
  edit tx: Tx,
  contact: Contact,
  nest_id: Text,
  term: Term,
) -> Text {
  id = tx.new_id()
  check_is_not_listed(db, user, id, contact)
  db.sponsors.insert(id, Private(office, Sponsor { contact }))
  sponsorships.begin(user, edit db, edit tx, id, nest_id, term)
  id
}

export mutation edit_contact(
  user: User,
  edit db: State,
  id: Text,
  change: Edit<Contact>,
) -> Contact {
  contact = change.over(access.sponsor(db, user, id))
  check_is_not_listed(db, user, id, contact)
  db.sponsors.put(id, Private(office, Sponsor { contact }))
  contact
}

// Someone who was in the book twice could be asked to renew on one page while a loss was untold on
// the other. A family may share an address, so the name has to match too.
fn check_is_not_listed(db: State, user: User, id: Str, contact: Contact) {
  for (other_id, other) in access.sponsors(db, user) {
    if other_id != id and contact.email is not none and identity(other) == identity(contact) {
      fail calls.invalid(
        "{other.name} is already in the book with that email. Add the nest on their page."
      )
    }
  }
}

fn identity(contact: Contact) -> (Text, Text?) {
  (unicode.name_key(contact.name), contact.email.map(it => "{it}".lower_ascii()))
}
