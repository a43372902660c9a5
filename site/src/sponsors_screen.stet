// The whole book as a table, to search and sort.
import icons { Icon }
import extra/data_table { column, DataTable, FilterOption }
import ../../share/news { Urgency }
import ../../src/overview
import ./layout { Shell }
import ./sponsor_forms { NewSponsorDialog }
import ./sponsor_rows { SponsorCell, SponsorRow }

// The search isn't kept in the address, where it would leave a name in the browser's history.
view SponsorsScreen() at "/sponsors" in Shell {
  live everyone = await Server.overview.everyone()
  live rows = @everyone.map(it => SponsorRow(it))
  live columns = [
    column("name", "Sponsor", also_shows: ["email"]),
    column("nests", "Nests"),
    column("urgency", "News", options: Urgency.all.map(it => FilterOption {
      value: it.name,
      label: it.label,
    })),
    column("untold", "Untold", searchable: false),
    column("paid_until", "Paid until", searchable: false),
  ]
  live table = data_table.table(@rows, row => row.id, @columns, default_sort: "name")
  var is_adding = false

  <title>"Sponsors"</title>
  <header>
    <hgroup>
      <h1>"Sponsors"</h1><p>"Everyone in the book. Field staff can't see any of this."</p>
    </hgroup>
    <button class="primary" on.click={@is_adding = true}>
      <Icon name={icons.plus}/>"Add a sponsor"
    </button>
  </header>
  <div class="card stack">
    <DataTable table={@table} label="Sponsors" empty="There are no sponsors yet.">
      view cell(row, field) {
        <SponsorCell table={@table} row={row} field={field}>
          <a class="row-link" href="/sponsors/{row.id}">{row.name}</a>
          <small class="below">{row.email}</small>
        </SponsorCell>
      }
    </DataTable>
  </div>
  if @is_adding { <NewSponsorDialog on.close={@is_adding = false}/> }
}
