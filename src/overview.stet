// Every sponsor at a glance, in the order that they should be written to.
import time
import extra/text_order
import server/backend { User }
import ../share/news { News, Urgency }
import ./access
import ./book { Contact, Status }
import ./state { State }
import ./story
import ./untold

// `lead` is the oldest of their most urgent news, and `paid_until` is when their first sponsorship
// runs out. That and `nest_codes` leave out sponsorships that have ended.
pub data Summary {
  key id: Text,
  name: Text,
  email: Text,
  nest_codes: List<Text>,
  paid_until: time.Date?,
  urgency: Urgency,
  untold: Int,
  lead: News?,
  has_letter_waiting: Bool,
}

// Among those who are equally urgent, whoever has waited longest comes first.
export query everyone(user: User, db: State) -> List<Summary> {
  claim if succeeds {
    every j in 0..result.size {
      every i in 0..j {
        if untold.has_loss(db, result[j].id) { untold.has_loss(db, result[i].id) }
      }
    }
  }

  claim if succeeds {
    every id: Text {
      if db.sponsors.row(id) is not none {
        any listed in result { listed.id == id }
      }
    }
  }

  var summaries = access.sponsors(db, user).map(((id, contact)) => summarize(db, user, id, contact))
  summaries.sort_by(it => (Int(it.urgency), it.lead?.report.date.day_number() else 0))
  summaries
}

// This is for the badge in the menu, so it's 0 for someone who may not see sponsors.
export query count_with_losses(user: User, db: State) -> Int {
  if not access.may(user.role, :keep_book) { return 0 }
  db.sponsors.all().keys().count(id => untold.has_loss(db, id))
}

// `status` is none if their sponsorship was removed, and `untold` has only this nest's news.
pub data NestSponsor { key id: Text, name: Text, status: Status?, untold: List<News> }

// A nest's sponsors in order of name, with anyone else who is still owed its news.
export query at_nest(user: User, db: State, nest_id: Text) -> List<NestSponsor> {
  sponsors = access.sponsors(db, user)

  // News has its nest's code, and not its id. That's safe to go by, since no two nests share a
  // code, and a story always has the current one, even in a correction. A saved letter's may be
  // older.
  code = access.nest(db, user, nest_id, :read_log).code
  var found = sponsors.map(((id, contact)) => NestSponsor {
    id,
    name: contact.name,
    status: db.sponsorships.get((id, nest_id))?.status,
    untold: story.for_sponsor(db, user, id).filter(item => item.nest_code == code),
  })

  found.retain(it => it.status is not none or not it.untold.is_empty())
  text_order.sort_by(edit found, it => it.name)
  found
}

fn summarize(db: State, user: User, id: Text, contact: Contact) -> Summary {
  claim if succeeds {
    result.id == id and (result.urgency is :loss) == untold.has_loss(db, id)
  }

  current = access.sponsorships_of(db, user, id).filter(((_, it)) => it.status is not :ended(_))
  items = story.for_sponsor(db, user, id)
  correction = items.first_where(it => it.correction is not none)
  urgency = urgency_of(untold.has_loss(db, id), correction is not none, not items.is_empty())
  Summary {
    id,
    name: contact.name,
    email: contact.email.map(it => "{it}") else "",
    nest_codes: current.map(((nest_id, _)) => "{access.nest(db, user, nest_id, :read_log).code}"),
    paid_until: current.map(((_, it)) => it.term.paid_until).min(),
    urgency,
    untold: items.size,
    lead: match urgency {
      :loss => items.first_where(it => it.is_loss())
      :correction => correction
      :news | :up_to_date => items.first()
    },
    has_letter_waiting: access.waiting_in(db, user, id) is not none,
  }
}

table urgency_of(has_loss: Bool, has_correction: Bool, has_news: Bool) -> Urgency {
  true | _    | _    => :loss
  _    | true | _    => :correction
  _    | _    | true => :news
  _    | _    | _    => :up_to_date
}
