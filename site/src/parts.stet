// Small pieces that several screens use.
import locale
import time
import widgets/dialog

// An input and its label. If what's typed is refused, Stet puts the reason after the label, inside
// the div.
pub view Field(label: Str, ...input) {<div><label>{label} <input .../></label></div>}

pub view Modal(title: Str, on.close, children: view()) {
  <dialog.AlertDialog class="modal" aria-label={title} on.close={on.close()}>
    <h2>{title}</h2>
    children()
  </dialog.AlertDialog>
}

pub view FormButtons(submit: Str, on.cancel) {
  <footer>
    <button type="button" on.click={on.cancel()}>"Cancel"</button>
    <button class="primary">{submit}</button>
  </footer>
}

// One figure in a `<dl class="stats">`.
pub view Stat(label: Str, value: Int) {
  <div><dt>{label}</dt><dd>{value.with_commas()}</dd></div>
}

// A long list has only its first rows, until its ShowAll button is pressed.
const rows_at_first = 50

pub fn is_shown(position: Int, shows_all: Bool) -> Bool { shows_all or position < rows_at_first }

pub view ShowAll(size: Int, edit shows_all: Bool) {
  if size > rows_at_first and not @shows_all {
    <button on.click={@shows_all = true}>"Show all {size.with_commas()}"</button>
  }
}

// The reader's own date, which moves on in a tab that's left open overnight.
pub var today = local_date()

task follow_the_date {
  loop {
    await sleep(1m)
    @today = local_date()
  }
}

fn local_date() -> time.Date { locale.local_date(Clock.now()) else time.date(Clock.now()) }

pub fn a_year_after(date: time.Date) -> time.Date { date.plus_months(12) else date }
