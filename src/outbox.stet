// Reading a mailing's letters, on its page or in a spreadsheet.
import csv
import extra/text_order
import server/backend { User }
import ../share/news { Delivery, Freshness, News }
import ./access
import ./book { Contact, Mailed }
import ./mailings { ListedMailing }
import ./state { State }
import ./story
import ./untold

// This leaves out the words, since a phone may be sent 1,500 of these.
pub data ListedLetter {
  key sponsor_id: Text,
  name: Text,
  has_email: Bool,
  has_address: Bool,
  holds: Int,
  holds_loss: Bool,
  delivery: Delivery,
  freshness: Freshness,
}

pub data MailingPage { mailing: ListedMailing, letters: List<ListedLetter> }

export query one(user: User, db: State, id: Text) -> MailingPage {
  mailing = mailings.listed(db, id, access.mailing(db, user, id))
  letters = addressed(db, user, id).map(it => ListedLetter {
    sponsor_id: it.sponsor_id,
    name: it.contact.name,
    has_email: it.contact.can_be_reached(:email),
    has_address: it.contact.can_be_reached(:post),
    holds: it.letter.news.size,
    holds_loss: it.holds_loss(),
    delivery: it.letter.delivery,
    freshness: freshness_of(db, user, it.sponsor_id, it.letter),
  })

  MailingPage { mailing, letters }
}

// The waiting letters as CSV, for a mail merge. Excel needs the mark at its start to read accents.
export query download(user: User, db: State, id: Text) -> Text {
  var sheet = "\u{feff}letter,name,email,address,out_of_date\r\n"
  var details = csv.Writer.for_people(',', List.filled(4, csv.ColumnFormat.words))
  for Addressed { sponsor_id, contact, letter } in addressed(db, user, id) {
    if letter.delivery is not :waiting { continue }
    out_of_date = if freshness_of(db, user, sponsor_id, letter) is :fresh { "no" } else { "yes" }
    email = contact.email.map(it => "{it}") else ""
    details.write_row([contact.name, email, contact.address, out_of_date])

    // The writer would put a ' inside a letter, which needs none, since it starts with "Dear". It
    // has to come first: a spreadsheet that's set to another separator only heeds the quote that
    // starts a row, and would otherwise take each line of a note for a cell.
    sheet.add("\"{letter.words.replace("\"", "\"\"")}\",{details.take_text()}")
  }

  sheet
}

data Addressed { sponsor_id: Text, contact: Contact, letter: Mailed }

fn Addressed.holds_loss(self) -> Bool { @letter.news.any(item => item.is_loss()) }

// A mailing's letters with their sponsors' current details. Those that hold a loss come first, and
// each group is in order of name.
fn addressed(db: State, user: User, id: Text) -> List<Addressed> {
  var all = access.letters_of_mailing(db, user, id).map(((sponsor_id, letter)) => Addressed {
    sponsor_id,
    contact: access.sponsor(db, user, sponsor_id),
    letter,
  })

  text_order.sort_by(edit all, it => it.contact.name)
  all.sorted_by(it => not it.holds_loss())
}

fn freshness_of(db: State, user: User, sponsor_id: Text, letter: Mailed) -> Freshness {
  // Nobody is led to think that a waiting letter would lift the hold, when it wouldn't.
  claim if succeeds and letter.delivery is :waiting {
    (result is :missing_loss) == (any id: Text {
      untold.is_untold_loss(db, sponsor_id, id) and not letter.news.any(item => item.id == id)
    })
  }

  // Nor that it says what their story does, when it doesn't.
  claim if succeeds and letter.delivery is :waiting {
    current = story.for_sponsor(db, user, sponsor_id)
    (result is :fresh) == (says_all(letter.news, current) and says_all(current, letter.news))
  }

  if letter.delivery is not :waiting { return :fresh }
  now = story.for_sponsor(db, user, sponsor_id)
  held = Set.of(letter.news.map(item => item.id))
  if now.any(item => item.is_loss() and not held.has(item.id)) { return :missing_loss }
  if has_all(letter.news, now) and has_all(now, letter.news) { :fresh } else { :out_of_date }
}

spec fn says_all(news: [News], wanted: [News]) -> Bool {
  every item in wanted {
    any said in news { News { ..said, nest_code: item.nest_code } == item }
  }
}

fn has_all(news: [News], wanted: [News]) -> Bool {
  claim result == says_all(news, wanted)

  said = Set.of(news.map(without_code))
  wanted.all(item => said.has(without_code(item)))
}

// Renaming a nest doesn't flag a letter.
fn without_code(item: News) -> News { News { ..item, nest_code: "" } }
