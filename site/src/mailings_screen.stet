// Every mailing, newest first.
import fields
import locale
import extra/data_table { column }
import ../../src/mailings { ListedMailing }
import ./layout { Shell }

data MailingRow { id: Text, name: Text, prepared: Text, waiting: Int, sent: Int, dropped: Int }

MailingRow is fields.Fields

fn MailingRow.new(mailing: ListedMailing) -> MailingRow {
  ListedMailing { id, name, by, at, waiting, sent, dropped } = mailing
  MailingRow { id, name, prepared: "{by} · {locale.moment_date(at)}", waiting, sent, dropped }
}

view MailingsScreen() at "/mailings" in Shell {
  live all = await Server.mailings.list()
  live rows = @all.map(it => MailingRow(it))
  live columns = [
    column("name", "Mailing"),
    column("prepared", "Prepared", sortable: false),
    column("waiting", "Waiting", searchable: false),
    column("sent", "Sent", searchable: false),
    column("dropped", "Dropped", searchable: false),
  ]
  live table = data_table.table(@rows, row => row.id, @columns)

  <title>"Mailings"</title>
  <header>
    <hgroup>
      <h1>"Mailings"</h1>
      <p>"Start one from " <a href="/to-tell">"To tell"</a> ", or from a nest's page."</p>
    </hgroup>
  </header>
  <div class="card stack">
    <data_table.Table table={@table} label="Mailings" empty="There are no mailings yet.">
      view cell(row, field) {
        match field {
          "name" => <a class="row-link" href="/mailings/{row.id}">{row.name}</a>
          else => "{@table.cell_text(row, field)}"
        }
      }
    </data_table.Table>
    <data_table.Footer table={@table}/>
  </div>
}
