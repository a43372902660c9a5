// Choosing who is in a new mailing, and naming it.
import locale
import router
import extra/data_table { column }
import widgets/toasts
import ../../share/names
import ../../src/mailings
import ../../src/nests
import ../../src/overview { Summary }
import ./layout { Shell }
import ./parts { Field }
import ./sponsor_rows { SponsorCell, SponsorRow }

view MailEveryoneScreen() at "/to-tell/mail-everyone" in Shell {
  live offered = await Server.mailings.audience(:everyone)

  <NewMailing about="For everyone who has something to hear." topic="News" offered={@offered}/>
}

view MailLossesScreen() at "/to-tell/mail-losses" in Shell {
  live offered = await Server.mailings.audience(:losses)

  <NewMailing about="For those who have a loss to hear about." topic="Losses" offered={@offered}/>
}

view MailNestScreen(id: Text) at "/nests/{id}/mail" in Shell {
  live offered = await Server.mailings.audience(:nest(id))
  live page = await Server.nests.one(id)

  <NewMailing
    about="For those who have something to hear from nest {@page.nest.code}."
    topic="News from {@page.nest.code}"
    offered={@offered}
  />
}

view NewMailing(about: Str, topic: Str, offered: List<Summary>) {
  var left_out = Set<Text>()
  live waiting = offered.filter(it => it.has_letter_waiting).map(it => it.name)
  live rows = offered.filter(it => not it.has_letter_waiting).map(it => SponsorRow(it))
  live chosen = @rows.map(row => row.id).filter(id => not @left_out.has(id))
  live columns = [
    column("name", "Sponsor", also_shows: ["email"]),
    column("nests", "Nests"),
    column("urgency", "News", searchable: false),
    column("untold", "Untold", searchable: false),
  ]
  live table = data_table.table(@rows, row => row.id, @columns)

  <title>"New mailing"</title>
  <header>
    <hgroup>
      <h1>"New mailing"</h1>
      <p>"{about} Each gets their whole story, from all their nests, signed by you."</p>
    </hgroup>
  </header>
  if not @waiting.is_empty() {
    <p class="alert warning">
      "Left out, since they already have a letter waiting: {names.listed(@waiting)}."
    </p>
  }

  // allow(unchecked-edit): This only adds a mailing.
  <form
    class="card"
    data-never-store=""
    on.submit={
      prepared = await Server.mailings.prepare(@chosen, form)
      if prepared.left_out > 0 {
        toasts.show(
          "Left out {prepared.left_out.with_commas()} who now had a letter waiting, or nothing to hear."
        )
      }

      router.replace("/mailings/{prepared.id}")
    }
  >
    <Field
      label="Name of the mailing"
      name="name"
      value="{topic}, {locale.date(parts.today)}"
      autocomplete="off"
      required
    />
    <footer>
      <p class="muted">"Nothing counts as told until you mark it as sent."</p>
      <button class="primary">"Prepare {@chosen.size.with_noun("letter", "letters")}"</button>
    </footer>
  </form>
  <div class="card stack">
    <h2>"Untick anyone to leave them out"</h2>
    <data_table.Search table={@table}/>
    <data_table.Table table={@table} label="Sponsors" empty="There's nobody to write to.">
      view cell(row, field) {
        <SponsorCell table={@table} row={row} field={field}>
          <label class="ticked-row">
            <input
              type="checkbox"
              aria-label="Write to {row.name}"
              checked={not @left_out.has(row.id)}
              on.change={
                if checked { _ = @left_out.swap_remove(row.id) } else { _ = @left_out.add(row.id) }
              }
            />
            <span><strong>{row.name}</strong><small class="below">{row.email}</small></span>
          </label>
        </SponsorCell>
      }
    </data_table.Table>
    <data_table.Footer table={@table}/>
  </div>
}
