// One mailing: its letters to read and download, and then to mark as sent or drop.
import browser
import fields
import icons { Icon }
import locale
import time
import extra/data_table { column }
import ../../share/names
import ../../share/news { Delivery, Freshness }
import ../../src/mailings
import ../../src/outbox { ListedLetter }
import ./layout { Shell }
import ./parts { Modal, Stat }
import ./sending_bar { SendingBar }

data LetterRow {
  id: Text,
  name: Text,
  reach: Text,
  holds: Text,
  holds_loss: Bool,
  delivery: Delivery,
  freshness: Freshness,
}

LetterRow is fields.Fields

fn LetterRow.new(letter: ListedLetter) -> LetterRow {
  ListedLetter { sponsor_id, name, holds_loss, delivery, freshness, .. } = letter
  reach = reach_of(letter.has_email, letter.has_address)
  holds = "{letter.holds.with_noun("item", "items")}{if holds_loss { ", with a loss" } else { "" }}"
  LetterRow { id: sponsor_id, name, reach, holds, holds_loss, delivery, freshness }
}

table reach_of(has_email: Bool, has_address: Bool) -> Str {
  true  | true  => "Email and address"
  true  | false => "Email"
  false | true  => "Address"
  false | false => "No email or address"
}

view MailingScreen(id: Text) at "/mailings/{id}" in Shell {
  live page = await Server.outbox.one(id)
  live mailing = @page.mailing
  live rows = @page.letters.map(it => LetterRow(it))
  live columns = [
    column("name", "Sponsor", sortable: false),
    column("holds", "Letter", sortable: false, searchable: false),
    column("delivery", "Status", sortable: false, searchable: false),
  ]
  live table = data_table.table(@rows, row => row.id, @columns)
  var ticks = Set<Text>()
  var reading: Text? = none

  action download() {
    skip if running

    sheet = await Server.outbox.download(id)
    Files.download(File([sheet], "mailing-{time.date(@mailing.at)}.csv"))
  }

  // Staff may have put a sponsor's name in the mailing's, and a title stays in the browser's
  // history.
  <title>"Mailing"</title>
  <header>
    <hgroup>
      <h1>{@mailing.name}</h1>
      <p>"Prepared by {@mailing.by} · {locale.moment_date(@mailing.at)}"</p>
    </hgroup>
    if @mailing.waiting > 0 {
      <button on.click={download()}><Icon name={icons.download}/>"Download waiting letters"</button>
    }
  </header>
  <dl class="stats">
    <Stat label="Waiting" value={@mailing.waiting}/>
    <Stat label="Sent" value={@mailing.sent}/>
    <Stat label="Dropped" value={@mailing.dropped}/>
  </dl>
  <Flags letters={@page.letters}/>
  <div class="card stack">
    <SendingBar mailing_id={id} letters={@page.letters} ticks={edit @ticks}/>
    <data_table.Search table={@table}/>
    <data_table.Table table={@table} label="Letters" empty="Its sponsors have all been erased.">
      view cell(row, field) {
        match field {
          "name" => {
            <span class="ticked-row">
              if row.delivery is :waiting or @ticks.has(row.id) {
                <input
                  type="checkbox"
                  aria-label="Tick {row.name}"
                  checked={@ticks.has(row.id)}
                  on.change={
                    if checked { _ = @ticks.add(row.id) } else { _ = @ticks.swap_remove(row.id) }
                  }
                />
              }
              <span>
                <a href="/sponsors/{row.id}">{row.name}</a><small class="below">{row.reach}</small>
              </span>
            </span>
          }
          "holds" => {
            <span class="row">
              <button
                class="small"
                aria-label="Read the letter to {row.name}"
                on.click={@reading = row.id}
              >
                "Read"
              </button>
              <span class="holds" class.danger={row.holds_loss}>{row.holds}</span>
            </span>
          }
          else => <Badges row={row}/>
        }
      }
    </data_table.Table>
    <data_table.Footer table={@table}/>
  </div>
  if @rows.first_where(it => it.id == @reading) is some(row) {
    <LetterDialog mailing_id={id} row={row} on.close={@reading = none}/>
  }
}

// A flagged letter may be on any page of the table.
view Flags(letters: List<ListedLetter>) {
  live missing = letters.filter(it => it.freshness is :missing_loss).map(it => it.name)
  live dated = letters.filter(it => it.freshness is :out_of_date).map(it => it.name)

  if not @missing.is_empty() {
    <p class="alert danger">
      "Missing a loss: {names.listed(@missing)}. They'll still be owed it after this mailing, unless you drop their letters and prepare new ones."
    </p>
  }
  if not @dated.is_empty() {
    <p class="alert warning">
      "Out of date, since their story has changed: {names.listed(@dated)}."
    </p>
  }
}

view Badges(row: LetterRow) {
  <span class="row">
    <span class="badge {row.delivery.tone}">{row.delivery.label}</span>
    if row.freshness is not :fresh {
      <span class="badge {row.freshness.tone}">{row.freshness.label}</span>
    }
  </span>
}

view LetterDialog(mailing_id: Text, row: LetterRow, on.close) {
  live words = Server.mailings.words_of(mailing_id, row.id)

  <Modal title="Letter to {row.name}" on.close={on.close()}>
    <Badges row={row}/>
    <p class="draft">{@words else "…"}</p>
    <footer><button on.click={on.close()}>"Close"</button></footer>
  </Modal>
}
