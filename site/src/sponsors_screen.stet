// The whole book as a table, to search and sort.
import fields
import icons { Icon }
import locale
import time
import extra/data_table { column, DataTable, FilterOption }
import ../../share/news { Urgency }
import ../../src/overview { Summary }
import ./layout { Shell }
import ./sponsor_forms { NewSponsorDialog }

data SponsorRow {
  id: Text,
  name: Text,
  email: Text,
  nests: Text,
  urgency: Urgency,
  untold: Int,
  paid_until: time.Date?,
}

SponsorRow is fields.Fields

fn SponsorRow.new(summary: Summary) -> SponsorRow {
  Summary { id, name, email, nest_codes, urgency, untold, paid_until, .. } = summary
  SponsorRow { id, name, email, nests: nest_codes.join(", "), urgency, untold, paid_until }
}

// The search isn't kept in the address, where it would leave a name in the browser's history.
view SponsorsScreen() at "/sponsors" in Shell {
  live everyone = await Server.overview.everyone()
  live rows = @everyone.map(it => SponsorRow(it))
  live columns = [
    column("name", "Sponsor", also_shows: ["email"]),
    column("nests", "Nests"),
    column("urgency", "News", options: Urgency.all.map(it => FilterOption {
      value: it.name,
      label: it.label,
    })),
    column("untold", "Untold", searchable: false),
    column("paid_until", "Paid until", searchable: false),
  ]
  live table = data_table.table(@rows, row => row.id, @columns, default_sort: "name")
  var is_adding = false

  <title>"Sponsors"</title>
  <header>
    <hgroup>
      <h1>"Sponsors"</h1><p>"Everyone in the book. Field staff can't see any of this."</p>
    </hgroup>
    <button class="primary" on.click={@is_adding = true}>
      <Icon name={icons.plus}/>"Add a sponsor"
    </button>
  </header>
  <div class="card stack">
    <DataTable table={@table} label="Sponsors" empty="There are no sponsors yet.">
      view cell(row, field) {
        match field {
          "name" => {
            <a class="row-link" href="/sponsors/{row.id}">{row.name}</a>
            <small class="below">{row.email}</small>
          }
          "urgency" => <span class="badge {row.urgency.tone}">{row.urgency.label}</span>
          "paid_until" => "{row.paid_until.map(date => locale.date(date)) else "Ended"}"
          else => "{@table.cell_text(row, field)}"
        }
      }
    </DataTable>
  </div>
  if @is_adding { <NewSponsorDialog on.close={@is_adding = false}/> }
}
