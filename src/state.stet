// What the server saves, and the rules that every change has to follow.
import unicode
import server/members
import server/saved_state
import server/store
import ../share/roles { Role }
import ./access

// A form shows the message that follows each `where`.
pub type Name = Text
  where not it.is_blank() and it.char_count() <= 100, "Enter a name of up to 100 characters."

pub type NestCode = Text
  where not it.is_blank() and it.char_count() <= 12, "Enter a code of up to 12 characters."

// `pair` is what the team calls the penguins who nest there.
pub data Nest { code: NestCode, area: Name, pair: Name? = none }

pub data NestIndexes { code: store.Index<Text> }

pub NestIndexes is store.Indexes<Text, Nest> {
  fn add_keys(edit self, _id: Text, nest: Nest) { @code.add_unique(unicode.name_key(nest.code)) }
}

pub type State {
  // By user id. Show these to others, and not email addresses.
  pub names: store.Table<Text, Name> = store.Table(),
  pub nests: store.Table<Text, Nest, store.InMemory, NestIndexes> = store.Table(),  // by id
}

pub State is store.Tables

pub const database = saved_state.Database<State>.new()

// Users sign in with an email address that they've shown is theirs. Their session is in a cookie.
pub const store_options: saved_state.Options = saved_state.Options {
  members: members.Options {
    token_transport: :cookie,
    names: :confirmed_emails,
    top_role: Role.admin.rank,  // This lets one admin remove another who has left.
  },
}

pub State is saved_state.Stored {
  keeps_members = true
  keeps_jobs = true
  staff_role = Role.admin.rank  // Only admins can call an export that takes `Staff`.

  // This runs after every change, whichever mutation made it. If a rule is broken, nothing is
  // saved.
  fn rules(before: State, after: State, edit tx: saved_state.Tx) {
    State { names, nests } = after

    same_names = names.all_changes(before.names, (_, _, _) => false)
    tx.guard_rule("only an admin names people", same_names or access.may(tx.role, :manage_team))

    same_log = nests.all_changes(before.nests, (_, _, _) => false)
    may_write_log = tx.user_id != "" and access.may(tx.role, :write_log)
    tx.guard_rule("only field staff and admins change the nest log", same_log or may_write_log)
  }
}
