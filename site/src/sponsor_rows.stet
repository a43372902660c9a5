// A sponsor as a row of a table, in the whole book or among those offered a mailing.
import fields
import locale
import time
import extra/data_table
import ../../share/news { Urgency }
import ../../src/overview { Summary }

pub data SponsorRow {
  id: Text,
  name: Text,
  email: Text,
  nests: Text,
  urgency: Urgency,
  untold: Int,
  paid_until: time.Date?,
}

pub SponsorRow is fields.Fields

pub fn SponsorRow.new(summary: Summary) -> SponsorRow {
  Summary { id, name, email, nest_codes, urgency, untold, paid_until, .. } = summary
  SponsorRow { id, name, email, nests: nest_codes.join(", "), urgency, untold, paid_until }
}

// `children` is the cell for their name, which each table draws in its own way.
pub view SponsorCell(
  table: data_table.table<SponsorRow>,
  row: SponsorRow,
  field: Str,
  children: view(),
) {
  match field {
    "name" => children()
    "urgency" => <span class="badge {row.urgency.tone}">{row.urgency.label}</span>
    "paid_until" => "{row.paid_until.map(date => locale.date(date)) else "Ended"}"
    else => "{table.cell_text(row, field)}"
  }
}
