// What there is to tell a sponsor, and the ways of telling them.
import time
import ./events { Count, Kind, Report }

// With a `correction`, the news is that `report` was wrong, for that reason.
pub data News {
  key id: Text,
  nest_code: Text,
  report: Report,
  correction: Text? = none,
  ending: Ending? = none,
}

// The loss that the log has in a wrong entry's place. A correction names it, without its note, if
// the rest of the story won't.
pub data Ending { kind: Kind, date: time.Date, count: Count }

pub fn News.is_loss(self) -> Bool { @report.kind.is_loss and @correction is none }

pub fn News.headline(self) -> Text {
  if @correction is none { @report.headline() } else { "Correction to “{@report.headline()}”" }
}

pub table Channel | label: Str {
  email           | "By email"
  post            | "By post"
  phone           | "By phone"
  in_person       | "In person"
}

// How soon a sponsor should hear from the team, with the most urgent first.
pub table Urgency | label: Str             | tone: Literal {
  loss            | "A loss to hear about" | "danger"
  correction      | "Owed a correction"    | "warning"
  news            | "News to share"        | "primary"
  up_to_date      | "Up to date"           | "success"
}

// What has become of a letter in a mailing.
pub table Delivery | label: Str | tone: Literal {
  waiting          | "Waiting"  | "primary"
  sent             | "Sent"     | "success"
  dropped          | "Dropped"  | "muted"
}

// How a waiting letter compares with its sponsor's story now.
pub table Freshness | label: Str       | tone: Literal {
  fresh             | ""               | "muted"
  out_of_date       | "Out of date"    | "warning"
  missing_loss      | "Missing a loss" | "danger"
}
