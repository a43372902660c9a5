// What the server saves, and the rules that every change has to follow.
import server/members
import server/private_rows { Private }
import server/saved_state
import server/store
import ../share/roles { Role }
import ./access
import ./invariants
import ./book { Mailed, MailedIndexes, Mailing, office, Record, Sponsor, Sponsorship }
import ./log { Event, EventIndexes, Name, Nest, NestIndexes, Stamp }
import ./rules

pub type State {
  // By user id. Show these to others, and not email addresses.
  pub names: store.Table<Text, Name> = store.Table(),
  pub nests: store.Table<Text, Nest, store.InMemory, NestIndexes> = store.Table(),  // by id
  pub events: store.Table<Text, Event, store.InMemory, EventIndexes> = store.Table(),  // by id
  pub sponsors: store.Table<Text, Private<Sponsor>> = store.Table(),  // by id
  pub sponsorships: store.Table<(Text, Text), Sponsorship> = store.Table(),  // by sponsor and nest
  pub history: store.Table<(Text, Text), Private<Record>> = store.Table(),  // by sponsor and id

  // The id of the letter that told a sponsor of an event or a withdrawal, by those two ids.
  pub told: store.Table<(Text, Text), Text> = store.Table(),

  // The id of the last undone letter that had a loss, by sponsor and `Event.loss_id`. The loss is
  // then their news even if no sponsorship covers it. The row stays once it's told or withdrawn.
  pub bounced: store.Table<(Text, Text), Text> = store.Table(),

  pub mailings: store.Table<Text, Private<Mailing>> = store.Table(),  // by id

  // The mailings' letters, by sponsor and mailing.
  pub mailed: store.Table<(Text, Text), Private<Mailed>, store.InMemory, MailedIndexes> =
    store.Table(),
}

pub State is store.Tables

pub const database = saved_state.Database<State>.new()

// Users sign in with an email address that they've shown is theirs. Their session is in a cookie.
pub const store_options: saved_state.Options = saved_state.Options {
  members: members.Options {
    token_transport: :cookie,
    names: :confirmed_emails,
    top_role: Role.admin.rank,  // This lets one admin remove another who has left.
  },
  max_change_bytes: 256 << 20,  // A mailing's letters are all saved in one change.
}

pub fn stamp(tx: saved_state.Tx) -> Stamp { Stamp { user_id: tx.user_id, at: tx.now } }

pub State is saved_state.Stored {
  keeps_members = true
  keeps_jobs = true
  staff_role = Role.admin.rank  // Only admins can call an export that takes `Staff`.

  // This runs after every change, whichever mutation made it. If a rule is broken, nothing is
  // saved.
  fn rules(before: State, after: State, edit tx: saved_state.Tx) {
    // A new table won't compile until it's listed here, which is the time to give it a rule.
    State {
      names,
      nests: _,
      events: _,
      sponsors,
      sponsorships: _,
      history: _,
      told: _,
      bounced: _,
      mailings,
      mailed: _,
    } = after

    kept_hold = tx.keeps_rule(
      "nobody is asked to renew while a loss is untold",
      rules.losses_come_before_requests(before, after),
    )
    proved require kept_hold

    kept_losses = tx.keeps_rule(
      "changing a sponsorship never hides an untold loss",
      rules.no_change_hides_a_loss(before, after),
    )
    proved require kept_losses

    kept_events = tx.keeps_rule(
      "an event is never deleted, and only a fix rewrites its note",
      rules.events_are_kept(before, after),
    )
    proved require kept_events

    kept_nests = tx.keeps_rule("a nest is never deleted", rules.nests_are_kept(before, after))
    proved require kept_nests

    kept_history = tx.keeps_rule(
      "a sponsor's history is never rewritten",
      rules.history_is_kept(before, after, private_rows.read_as(office)),
    )
    proved require kept_history

    kept_mailings = tx.keeps_rule(
      "a mailing is never renamed or deleted",
      mailings.all_old_rows(before.mailings, _ => false),
    )
    proved require kept_mailings

    kept_letters = tx.keeps_rule(
      "a prepared letter never changes, and never waits again",
      rules.prepared_letters_are_kept(before, after, private_rows.read_as(office)),
    )
    proved require kept_letters

    kept_dates =
      tx.keeps_rule("no event is dated in the future", rules.dates_have_come(before, after, tx.now))
    proved require kept_dates

    if not tx.skips_proof {
      // The hold trusts `told`. The invariants below check this of rows that another release saved.
      proved require if invariants.told_matches_letters(before) {
        invariants.told_matches_letters(after)
      }

      proved require rules.losses_come_back(before, after)
      proved require if invariants.losses_stand_once(before) {
        rules.losses_stay_owed(before, after, by_admin: tx.role >= Role.admin.rank)
      }
    }

    tx.guard_rule(
      "a mailing tells only what its letter held, as it's marked as sent",
      rules.mailings_tell_what_they_held(before, after, private_rows.read_as(office)),
    )
    tx.guard_rule(
      "only an admin names people",
      access.may(tx.role, :manage_team) or names.all_changes(before.names, (_, _, _) => false),
    )

    // A change that has no user has the same rank as field staff.
    may_write_log = tx.user_id != "" and access.may(tx.role, :write_log)
    tx.guard_rule(
      "only field staff and admins change the nest log",
      may_write_log or rules.log_is_unchanged(before, after),
    )
    tx.guard_rule(
      "only supporter staff and admins change the book",
      access.may(tx.role, :keep_book) or rules.book_is_unchanged(before, after),
    )
    tx.guard_rule(
      "only an admin removes a sponsorship with an untold loss",
      access.may_remove_with_loss(tx.role) or rules.no_removal_hides_a_loss(before, after),
    )
    tx.guard_rule(
      "only an admin clears a loss from an undone letter",
      access.may(tx.role, :waive) or rules.bounced_losses_are_kept(before, after),
    )
    tx.guard_rule(
      "only an admin erases a sponsor",
      access.may(tx.role, :erase)
        or sponsors.all_changes(before.sponsors, (_, _, now) => now is not none),
    )
  }

  // This runs after every change too, and on all the rows when a new release starts.
  fn invariants(before: State, after: State, edit checks: saved_state.Checks) {
    reader = private_rows.read_as(office)
    checks.guard_rule(
      "what's told is what letters covered, unless they were undone",
      invariants.told_follows_letters(before, after, reader),
    )

    // A proof doesn't know that `tx.new_id` never repeats itself.
    checks.guard_rule(
      "a withdrawal has an id of its own",
      invariants.withdrawals_have_own_ids(before, after),
    )
    checks.guard_rule(
      "a corrected loss has one entry that stands",
      invariants.changed_losses_stand_once(before, after),
    )
  }
}
