// What field staff do, for any test to use.
import calls { Edit }
import time
import server/scenarios { TestClient }
import ../../share/events { Count, Kind, Report }
import ../fieldwork
import ../log { NestDetails }
import ../nests { LogEntry }

// A scene starts on 2027-03-01, just after 09:00 UTC.
pub fn day(text: Str) -> time.Date { time.Date.parse(text) else panic("that isn't a date") }

pub fn found(kind: Kind, date: Str, count: Count = 1, note: Str = "") -> Report {
  Report { kind, date: day(date), count, note }
}

pub fn new_nest(field: TestClient, code: Str, area: Str = "Cove") -> Text {
  field.send(Server.fieldwork.add_nest(NestDetails { code, area }))
}

pub fn change_code(field: TestClient, nest_id: Str, code: Str) {
  was = field.send(Server.nests.one(nest_id)).nest
  _ = field.send(Server.fieldwork.edit_nest(nest_id, Edit.of(was, NestDetails { ..was, code })))
}

pub fn new_event(
  field: TestClient,
  nest_id: Str,
  kind: Kind,
  date: Str,
  count: Count = 1,
  note: Str = "",
) -> Text {
  field.send(Server.fieldwork.enter(nest_id, found(kind, date, count, note)))
}

// Gives the newest first.
pub fn log_of(reader: TestClient, nest_id: Str) -> List<LogEntry> {
  reader.send(Server.nests.one(nest_id)).entries
}

// Fixes a note from a form that has just been opened.
pub fn fix_typo(field: TestClient, nest_id: Str, id: Str, note: Str) {
  entry = log_of(field, nest_id).first_where(it => it.id == id) else panic("it isn't in the log")
  field.send(Server.fieldwork.fix_note(id, entry.fixes, note))
}
