// The forms that enter, fix, correct and withdraw an event.
import editing { Draft }
import widgets/toasts
import ../../share/events { Kind, Report }
import ../../src/fieldwork
import ../../src/nests { LogEntry }
import ./parts { Field, FormButtons, Modal }
import ./reports { KindMark }

pub view NewEventForm(nest_id: Str) {
  var draft = Draft<Report>.blank().preset((edit new) => new.date.set(parts.today))

  <form
    class="card first-when-narrow"
    edits={edit @draft}
    key={nest_id}
    on.submit={
      _ = await Server.fieldwork.enter(nest_id, form)
      form.reset()
      toasts.show("Added to the log.", kind: :success)
    }
  >
    <h2>"What did you find?"</h2>
    <ReportFields report={edit @draft}/>
    <button class="primary">"Add to the log"</button>
  </form>
}

// This isn't a draft, which would quietly take in a colleague's fix until the person began to type.
pub view TypoDialog(entry: LogEntry, on.close) {
  var first_words: Text = entry.report.note
  var fixes_seen = entry.fixes

  <Modal title="Fix a typo in “{entry.report.headline()}”" on.close={on.close()}>
    // Typing that came back in a later form could undo a fix that was made in between.
    // allow(unchecked-edit): The server checks `fixes_seen`.
    <form
      data-never-store=""
      on.submit={
        await Server.fieldwork.fix_note(entry.id, @fixes_seen, form)
        on.close()
      }
    >
      <div><label>"Note" <textarea name="note" value={@first_words}></textarea></label></div>
      if entry.fixes != @fixes_seen and entry.fixed_by is some(name) {
        <div class="alert warning newer-fix" role="status">
          <p>"Since you opened this, {name} has fixed the note to:"</p>
          <p class="note">"“{entry.report.note}”"</p>
          <button
            type="button"
            class="small"
            on.click={
              @fixes_seen = entry.fixes
              form.submit()
            }
          >
            "Save mine instead"
          </button>
        </div>
      }
      <p class="muted">
        "Nobody who has already been told will hear of this. If the note was untrue, use “Correct it” instead."
      </p>
      <FormButtons submit="Save fix" on.cancel={on.close()}/>
    </form>
  </Modal>
}

pub view CorrectionDialog(entry: LogEntry, on.close) {
  // allow(unchecked-edit): The draft follows a fix, and the server refuses a withdrawn entry.
  var draft = Draft.of(entry.report)

  <Modal title="Correct this entry" on.close={on.close()}>
    <form
      edits={edit @draft}
      key={entry.id}
      on.submit={
        _ = await Server.fieldwork.correct(entry.id, form)
        on.close()
      }
    >
      <ReportFields report={edit @draft}/>
      <Field label="What was wrong?" name="reason" required/>
      <p class="muted">{what_follows}</p>
      <FormButtons submit="Save correction" on.cancel={on.close()}/>
    </form>
  </Modal>
}

pub view WithdrawalDialog(entry: LogEntry, on.close) {
  <Modal title="Withdraw “{entry.report.headline()}”?" on.close={on.close()}>
    <form
      on.submit={
        await Server.fieldwork.withdraw(entry.id, form)
        on.close()
      }
    >
      <Field label="What was wrong?" name="reason" required/>
      <p class="muted">{what_follows}</p>
      <FormButtons submit="Withdraw entry" on.cancel={on.close()}/>
    </form>
  </Modal>
}

const what_follows = "The wrong entry stays in the log, struck out. Any sponsor who was told of it will be owed a correction, with your reason."

view ReportFields(edit report: Draft<Report>) {
  // A number that doesn't fit would stop the form even once its field had gone.
  fn drop_bad_count(kind: Kind) {
    if not kind.is_counted and @report.count.value() is none { @report.count.set(1) }
  }

  <fieldset class="kinds">
    <legend class="sr-only">"What happened"</legend>
    for kind in Kind.all {
      <label>
        <input
          type="radio"
          class="sr-only"
          value={kind.name}
          checked={edit @report.kind}
          on.change={drop_bad_count(kind)}
        />
        <KindMark kind={kind}/>
        {kind.label}
      </label>
    }
  </fieldset>
  <div class="side-by-side">
    <Field label="Date" type="date" value={edit @report.date} required/>
    if @report.kind.value()?.is_counted == true {
      <Field label="How many" type="number" min="1" max="4" value={edit @report.count} required/>
    }
  </div>
  <div>
    <label>
      "Note"
      <textarea
        value={edit @report.note}
        placeholder="A line or two that a sponsor would want to read"
      ></textarea>
    </label>
  </div>
}
