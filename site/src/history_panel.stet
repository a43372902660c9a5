// What a sponsor has been told, and what has happened to their sponsorships.
import icons { Icon }
import locale
import widgets/dialog
import ../../share/news { News }
import ../../src/book { Letter, Step, Term }
import ../../src/history { Line }
import ../../src/letters

pub view HistoryPanel(sponsor_id: Str, lines: List<Line>) {
  <section class="card stack">
    <h2>"History"</h2>
    <ol class="timeline history">
      for line in lines {
        match line.act {
          :letter(letter) => <LetterRow sponsor_id={sponsor_id} line={line} letter={letter}/>
          :sponsorship(_, step) => <StepRow line={line} step={step}/>
          :waiver(loss) => <WaiverRow line={line} loss={loss}/>
        }
      }
    </ol>
  </section>
}

view LetterRow(sponsor_id: Str, line: Line, letter: Letter) {
  live title: Text = "Told {letter.channel.label.lower_ascii()}"

  action undo() {
    skip if running

    detail = "Do this if it never reached them, or was ticked by mistake."
    if await dialog.confirm("Make this news untold again?", detail, accept: "Make it untold") {
      await Server.letters.undo(sponsor_id, line.id)
    }
  }

  <li tabindex="-1" class.withdrawn={letter.undone_by is not none}>
    <span class="mark"><Icon name={icons.mail_check}/></span>
    <div class="words">
      if letter.undone_by is none { <strong>{@title}</strong> } else { <del>{@title}</del> }
      if letter.mailing_id is some(id) {
        <span>"In the mailing " <a href="/mailings/{id}">{line.mailing_name}</a></span>
      }
      for item in letter.covered { <NewsLine item={item}/> }
      <Signature line={line}/>
      if letter.undone_by is some(name) { <small>"Undone by {name}"</small> }
    </div>
    if letter.undone_by is none {
      <button class="ghost small" on.click={undo()}>"Undo"</button>
    }
  </li>
}

view StepRow(line: Line, step: Step) {
  <li>
    <span class="mark"><Icon name={icons.calendar}/></span>
    <div class="words">
      <strong>{describe(step, line.nest_code)}</strong><Signature line={line}/>
    </div>
  </li>
}

view WaiverRow(line: Line, loss: News) {
  <li>
    <span class="mark"><Icon name={icons.mail_x}/></span>
    <div class="words">
      <strong>"Waived, and not told"</strong><NewsLine item={loss}/><Signature line={line}/>
    </div>
  </li>
}

view NewsLine(item: News) {
  <span>"{item.headline()} at {item.nest_code} " <time>{locale.date(item.report.date)}</time></span>
}

view Signature(line: Line) {
  if not line.note.is_blank() { <em class="note">{line.note}</em> }
  <small>"{line.by} · {locale.moment_date(line.at)}"</small>
}

fn describe(step: Step, code: Str) -> Text {
  match step {
    :started(term) => "Sponsored {code}, {span(term)}"
    :asked => "Renewal request opened for {code}"
    :request_canceled => "Renewal request canceled for {code}"
    :renewed(until) => "Renewed {code} until {locale.date(until)}"
    :ended => "Sponsorship of {code} ended"
    :resumed => "Sponsorship of {code} resumed"
    :corrected(term) => "Dates corrected for {code}, {span(term)}"
    :removed => "{code} removed as a mistake"
  }
}

fn span(term: Term) -> Text {
  "{locale.date(term.starts)} to {locale.date(term.paid_until)}"
}
