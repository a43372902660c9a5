// What the server saves, and the rules that every change has to follow.
import server/members
import server/private_rows { Private }
import server/saved_state
import server/store
import ../share/roles { Role }
import ./access
import ./book { Record, Sponsor, Sponsorship }
import ./dates
import ./log { Event, EventIndexes, Name, Nest, NestIndexes, Stamp }
import ./untold

pub type State {
  // By user id. Show these to others, and not email addresses.
  pub names: store.Table<Text, Name> = store.Table(),
  pub nests: store.Table<Text, Nest, store.InMemory, NestIndexes> = store.Table(),  // by id
  pub events: store.Table<Text, Event, store.InMemory, EventIndexes> = store.Table(),  // by id
  pub sponsors: store.Table<Text, Private<Sponsor>> = store.Table(),  // by id
  pub sponsorships: store.Table<(Text, Text), Sponsorship> = store.Table(),  // by sponsor and nest
  pub history: store.Table<(Text, Text), Private<Record>> = store.Table(),  // by sponsor and id

  // The id of the letter that told a sponsor of an event or a withdrawal, by those two ids.
  pub told: store.Table<(Text, Text), Text> = store.Table(),
}

pub State is store.Tables

pub const database = saved_state.Database<State>.new()

// Users sign in with an email address that they've shown is theirs. Their session is in a cookie.
pub const store_options: saved_state.Options = saved_state.Options {
  members: members.Options {
    token_transport: :cookie,
    names: :confirmed_emails,
    top_role: Role.admin.rank,  // This lets one admin remove another who has left.
  },
}

pub fn stamp(tx: saved_state.Tx) -> Stamp { Stamp { user_id: tx.user_id, at: tx.now } }

pub State is saved_state.Stored {
  keeps_members = true
  keeps_jobs = true
  staff_role = Role.admin.rank  // Only admins can call an export that takes `Staff`.

  // This runs after every change, whichever mutation made it. If a rule is broken, nothing is
  // saved.
  fn rules(before: State, after: State, edit tx: saved_state.Tx) {
    State { names, nests, events, sponsors, sponsorships, history, told } = after

    same_names = names.all_changes(before.names, (_, _, _) => false)
    tx.guard_rule("only an admin names people", same_names or access.may(tx.role, :manage_team))

    same_log = nests.all_changes(before.nests, (_, _, _) => false)
      and events.all_changes(before.events, (_, _, _) => false)
    may_write_log = tx.user_id != "" and access.may(tx.role, :write_log)
    tx.guard_rule("only field staff and admins change the nest log", same_log or may_write_log)

    same_book = sponsors.all_changes(before.sponsors, (_, _, _) => false)
      and sponsorships.all_changes(before.sponsorships, (_, _, _) => false)
      and history.all_changes(before.history, (_, _, _) => false)
      and told.all_changes(before.told, (_, _, _) => false)
    may_keep_book = access.may(tx.role, :keep_book)
    tx.guard_rule("only supporter staff and admins change the book", same_book or may_keep_book)

    only_withdrawn = events.all_changes(before.events, (_, old_event, new_event) => {
      was = old_event else return true
      was.withdrawal is none and new_event == Event { ..was, withdrawal: new_event?.withdrawal }
    })

    kept_events = tx.keeps_rule("an event is never rewritten or deleted", only_withdrawn)
    proved require kept_events

    have_come = events.all_new_values(
      before.events,
      event => event.report.date,
      date => date <= dates.latest_on_earth(tx.now),
    )
    kept_dates = tx.keeps_rule("no event is dated in the future", have_come)
    proved require kept_dates

    losses_come_first = sponsorships.all_changes(before.sponsorships, (key, was, now) => {
      is_new_request = now?.status is some(:asked(_)) and now?.status != was?.status
      not (is_new_request and untold.has_loss(after, key.0))
    })

    kept_hold = tx.keeps_rule("nobody is asked to renew while a loss is untold", losses_come_first)
    proved require kept_hold

    losses_stay = sponsorships.all_changes(before.sponsorships, (key, _, now) => {
      now is none or not untold.would_hide_loss(before, key.0, key.1, now)
    })

    kept_losses = tx.keeps_rule("changing a sponsorship never hides an untold loss", losses_stay)
    proved require kept_losses

    none_removed = sponsorships.all_changes(before.sponsorships, (key, _, now) => {
      now is not none or not untold.would_hide_loss(before, key.0, key.1, none)
    })

    may_erase = access.may(tx.role, :erase)
    tx.guard_rule(
      "only an admin removes a sponsorship with an untold loss",
      none_removed or may_erase,
    )

    none_erased = sponsors.all_changes(before.sponsors, (_, _, now) => now is not none)
    tx.guard_rule("only an admin erases a sponsor", none_erased or may_erase)
  }
}
