// Which losses are owed again when a letter is undone, even if no sponsorship covers them.
// `letters.undo` saves those in `State.bounced`, and untold.stet reads them from there.
import server/backend { User }
import ../share/roles { Role }
import ./access
import ./book { Letter, record_in }
import ./state { State }
import ./untold

// A loss comes back with its letter if it stands. If it was corrected, its replacement does, unless
// that has been waived since the letter.
pub spec fn comes_back(db: State, sponsor_id: Text, letter_id: Text, event_id: Text) -> Bool {
  untold.is_standing_loss(db, event_id)
    or (untold.loss_id_of(db, event_id) is some(loss_id)
      and not is_waived_since(db, sponsor_id, letter_id, loss_id)
      and any id: Text { untold.is_standing_entry_for(db, id, event_id) })
}

// A later line of history has a later id.
spec fn is_waived_since(db: State, sponsor_id: Text, letter_id: Text, loss_id: Text) -> Bool {
  any id: Text {
    id > letter_id
      and record_in(db.history.row((sponsor_id, id))) is some(record)
      and record.act is :waiver(loss)
      and untold.loss_id_of(db, loss.id) == loss_id
  }
}

// The `loss_id` of each loss that's owed again if this letter is undone.
pub fn losses_to_return(
  db: State,
  user: User,
  sponsor_id: Text,
  letter_id: Text,
  letter: Letter,
) -> List<Text> {
  claim succeeds == (user.role > Role.field.rank)
  claim if succeeds {
    every loss_id: Text {
      result.has(loss_id) == (any item in letter.covered {
        untold.loss_id_of(db, item.id) == loss_id and comes_back(db, sponsor_id, letter_id, item.id)
      })
    }
  }

  waived = waived_since(db, user, sponsor_id, letter_id)
  var loss_ids = List<Text>()
  for done, item in letter.covered {
    invariant every loss_id: Text {
      loss_ids.has(loss_id) == (any it in letter.covered[..done] {
        untold.loss_id_of(db, it.id) == loss_id and comes_back(db, sponsor_id, letter_id, it.id)
      })
    }

    loss_id = untold.loss_id_of(db, item.id) else continue
    standing = untold.standing_entries(db, loss_id)
    is_back = standing.has(item.id) or not (standing.is_empty() or waived.has(loss_id))
    prove is_back == comes_back(db, sponsor_id, letter_id, item.id)
    if is_back { loss_ids.push(loss_id) }
  }

  loss_ids
}

fn waived_since(db: State, user: User, sponsor_id: Text, letter_id: Text) -> List<Text> {
  claim succeeds == (user.role > Role.field.rank)
  claim if succeeds {
    every loss_id: Text {
      result.has(loss_id) == is_waived_since(db, sponsor_id, letter_id, loss_id)
    }
  }

  access.history_of(db, user, sponsor_id).filter_map(((id, record)) => {
    if id > letter_id and record.act is :waiver(loss) {
      untold.loss_id_of(db, loss.id)
    } else {
      none
    }
  })
}
