// Reading the nest log. Nothing here depends on sponsors, so nothing here can give one away.
import extra/text_order
import server/backend { User }
import ../share/brood { Brood }
import ../share/events { Report }
import ./access
import ./account
import ./log { Event, NestDetails }
import ./state { State }

pub data ListedNest { key id: Text, nest: NestDetails, brood: Brood, latest: Report? }

pub data Withdrawn { reason: Text, by: Text }

// `fixes` is how often its note has been fixed, and `fixed_by` is who did so last.
pub data LogEntry {
  key id: Text,
  report: Report,
  entered_by: Text,
  fixes: Int,
  fixed_by: Text?,
  withdrawn: Withdrawn?,
}

// `entries` has the newest first.
pub data NestPage { nest: NestDetails, brood: Brood, entries: List<LogEntry> }

// Gives the nests in the order of their codes, so A2 comes before A10.
export query list(user: User, db: State) -> List<ListedNest> {
  var listed = List<ListedNest>()
  for (id, nest) in access.nests(db, user) {
    reports = standing_reports(access.events_at(db, user, id))
    listed.push(ListedNest { id, nest, brood: Brood.after(reports), latest: reports.last() })
  }

  text_order.sort_by(edit listed, it => it.nest.code)
  listed
}

export query one(user: User, db: State, id: Text) -> NestPage {
  nest = access.nest(db, user, id, :read_log)
  logged = access.events_at(db, user, id)
  NestPage {
    nest,
    brood: Brood.after(standing_reports(logged)),
    entries: logged.reversed().map(((event_id, event)) => log_entry(db, event_id, event)),
  }
}

pub fn standing_reports(logged: [(Text, Event)]) -> List<Report> {
  claim every report: Report {
    result.has(report) == logged.any(row => row.1.withdrawal is none and row.1.report == report)
  }

  logged.filter(((_, event)) => event.withdrawal is none).map(((_, event)) => event.report)
}

fn log_entry(db: State, id: Str, event: Event) -> LogEntry {
  LogEntry {
    id,
    report: event.report,
    entered_by: account.name_of(db, event.entered.user_id),
    fixes: event.fixes.size,
    fixed_by: event.fixes.last().map(it => account.name_of(db, it.stamp.user_id)),
    withdrawn: event.withdrawal.map(it => Withdrawn {
      reason: it.reason,
      by: account.name_of(db, it.stamp.user_id),
    }),
  }
}
