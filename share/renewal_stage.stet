// How far a sponsorship has got toward being renewed.

pub table RenewalStage | label: Str           | tone: Literal {
  held                 | "Held"               | "danger"
  asked_and_held       | "Asked, now on hold" | "danger"
  ready                | "Ready to ask"       | "warning"
  asked                | "Asked"              | "primary"
  paid_up              | "Paid up"            | "success"
  ended                | "Ended"              | "muted"
}

// A sponsorship is due when it has this many days left, or fewer.
pub const notice_days = 60
