// Preparing a mailing, and reading its page and its download, for any test to use.
import csv
import server/scenarios { TestClient }
import ../../share/news { Freshness }
import ../mailings
import ../outbox

// Prepares a mailing to everyone who has something to hear, and returns its id.
pub fn mail_everyone(staff: TestClient, name: Str = "Summer news") -> Text {
  everyone = staff.send(Server.mailings.audience(:everyone)).map(it => it.id)
  staff.send(Server.mailings.prepare(everyone, name)).id
}

// How many of the newest mailing's letters are waiting, sent and dropped.
pub fn tallies(staff: TestClient) -> (Int, Int, Int) {
  newest = copy staff.send(Server.mailings.list())[0]
  (newest.waiting, newest.sent, newest.dropped)
}

// Each letter's sponsor and flag, in the page's order.
pub fn flags(staff: TestClient, id: Str) -> List<(Text, Freshness)> {
  staff.send(Server.outbox.one(id)).letters.map(it => (it.name, it.freshness))
}

pub fn rows_of(sheet: Str) -> List<List<Text>> {
  csv.rows(sheet.strip_prefix("\u{feff}") else panic("Excel needs that mark"), ',')
}

// The cells below a heading.
pub fn column_of(sheet: Str, heading: Str) -> List<Text> {
  rows = rows_of(sheet)
  at = rows[0].find(heading) else panic("there's no such column")
  rows[1..].map(row => row[at])
}
