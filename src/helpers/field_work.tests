// What field staff do, for any test to use.
import time
import server/scenarios { TestClient }
import ../../share/events { Count, Kind, Report }
import ../fieldwork
import ../log { NestDetails }

// A scene starts on 2027-03-01, just after 09:00 UTC.
pub fn day(text: Str) -> time.Date { time.Date.parse(text) else panic("that isn't a date") }

pub fn found(kind: Kind, date: Str, count: Count = 1, note: Str = "") -> Report {
  Report { kind, date: day(date), count, note }
}

pub fn new_nest(field: TestClient, code: Str, area: Str = "Cove") -> Text {
  field.send(Server.fieldwork.add_nest(NestDetails { code, area }))
}

pub fn new_event(
  field: TestClient,
  nest_id: Str,
  kind: Kind,
  date: Str,
  count: Count = 1,
  note: Str = "",
) -> Text {
  field.send(Server.fieldwork.enter(nest_id, found(kind, date, count, note)))
}
