// Proves that the sponsorship book makes no difference to field staff. Nothing calls this code.
//
// Private rows wouldn't do that for `sponsorships`, `told` or `bounced`, since their secret is in
// their keys and their number, which any code can read.
import calls { CallError, Edit }
import error
import server/backend { Tx, User }
import ../share/events { Note, Report }
import ../share/roles { Role }
import ./account
import ./fieldwork
import ./log { NestDetails, Reason }
import ./nests
import ./overview
import ./state { State }

// Every export that field staff can use and that's given the State. Add a case for each new one.
pub type Read = me | nests | nest(id: Text) | losses

pub type Write =
  | add_nest(NestDetails)
  | edit_nest(id: Text, change: Edit<NestDetails>)
  | enter(nest_id: Text, report: Report)
  | withdraw(id: Text, reason: Reason)
  | correct(id: Text, report: Report, reason: Reason)
  | fix_note(id: Text, fixes_seen: Int, note: Note)

type Reply =
  | me(account.Me)
  | nests(List<nests.ListedNest>)
  | nest(nests.NestPage)
  | count(Int)
  | id(Text)
  | details(NestDetails)
  | done
  | refused(CallError)
  | failed(error.Error)

fn refusal(failing: fn() fails CallError | error.Error) -> Reply {
  failing() catch failure {
    return match failure {
      CallError(why) => :refused(why)
      error.Error(why) => :failed(why)
    }
  }

  :done
}

// This lists what field staff may know, so a table that's added later counts as a secret.
fn without_book(db: State) -> State {
  State { names: copy db.names, nests: copy db.nests, events: copy db.events }
}

pub fn no_read_shows_the_book(db: State, user: User, query: Read) -> ProofOnly<Bool> fails nothing {
  claim result

  if user.role > Role.field.rank { return proof_only(true) }
  with_book = answer(db, user, query) catch e { refusal(() => fail e) }
  without = answer(without_book(db), user, query) catch e { refusal(() => fail e) }
  proof_only(identical(with_book, without))
}

fn answer(db: State, user: User, query: Read) -> Reply {
  match query {
    :me => :me(account.me(user, db))
    :nests => :nests(nests.list(user, db))
    :nest(id) => :nest(nests.one(user, db, id))
    :losses => :count(overview.count_with_losses(user, db))
  }
}

// Nor does a write copy anything from the book into the log.
pub fn no_write_shows_the_book(
  edit db: State,
  edit tx: Tx,
  user: User,
  write: Write,
) -> ProofOnly<Bool> fails nothing {
  claim result

  var bare = without_book(db), same_tx = copy tx
  with_book = perform(edit db, edit tx, user, write) catch e { refusal(() => fail e) }

  // allow(lost-edit): This run is only for comparing.
  without = perform(edit bare, edit same_tx, user, write) catch e { refusal(() => fail e) }
  prove identical(with_book, without) by { cases write }
  prove identical(without_book(db), bare) by { cases write }
  proof_only(identical(with_book, without) and identical(without_book(db), bare))
}

fn perform(edit db: State, edit tx: Tx, user: User, write: Write) -> Reply {
  match write {
    :add_nest(nest) => :id(fieldwork.add_nest(user, edit db, edit tx, nest))
    :edit_nest(id, change) => :details(fieldwork.edit_nest(user, edit db, id, change))
    :enter(nest_id, report) => :id(fieldwork.enter(user, edit db, edit tx, nest_id, report))
    :withdraw(id, reason) => {
      fieldwork.withdraw(user, edit db, edit tx, id, reason)
      :done
    }
    :correct(id, report, reason) =>
      :id(fieldwork.correct(user, edit db, edit tx, id, report, reason))
    :fix_note(id, fixes_seen, note) => {
      fieldwork.fix_note(user, edit db, edit tx, id, fixes_seen, note)
      :done
    }
  }
}
