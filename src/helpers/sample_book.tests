// The book that the scenes about mailings start from.
import email { Email }
import server/scenarios { TestClient }
import ../book { Contact }
import ../sponsors
import ../sponsorships
import ./casts { fay_and_sam }
import ./field_work { new_event, new_nest }
import ./office_work { past_year, tell }

// Ada has an email and both nests, Bo an address and A1, Cy neither and B2, and Di an email and B2.
// Di has heard everything, and the others nothing.
pub data Book {
  fay: TestClient,
  sam: TestClient,
  a1: Text,
  b2: Text,
  a1_eggs: Text,
  b2_eggs: Text,
  chick_lost: Text,
  ada: Text,
  bo: Text,
  cy: Text,
  di: Text,
}

pub fn new_book() -> Book {
  (fay, sam) = fay_and_sam()
  (a1, b2, year) = (new_nest(fay, "A1"), new_nest(fay, "B2"), past_year())
  a1_eggs = new_event(fay, a1, :eggs_laid, "2026-11-05", 2)
  chick_lost = new_event(fay, a1, :chicks_lost, "2026-12-20")
  b2_eggs = new_event(fay, b2, :eggs_laid, "2026-11-08", 2)

  // They aren't added in order of name, so that a list has to sort them. That's why this doesn't
  // start from `cast`, which would add Ada first.
  di = sam.send(Server.sponsors.add(with_email("Di"), b2, year))
  cy = sam.send(Server.sponsors.add(Contact { name: "Cy" }, b2, year))
  bo = sam.send(Server.sponsors.add(Contact { name: "Bo", address: "1 Tyne St" }, a1, year))
  ada = sam.send(Server.sponsors.add(with_email("Ada"), a1, year))
  sam.send(Server.sponsorships.add(ada, b2, year))
  tell(sam, di, [b2_eggs])
  Book { fay, sam, a1, b2, a1_eggs, b2_eggs, chick_lost, ada, bo, cy, di }
}

fn with_email(name: Str) -> Contact {
  Contact { name, email: Email.read("{name.lower_ascii()}@example.com") }
}
