// A sponsor's untold story, with a tick for each thing that they've now been told.
import icons { Icon }
import locale
import widgets/toasts
import ../../share/news { News }
import ../../share/wording
import ../../src/amendments
import ../../src/letters
import ../../src/story { Story }
import ../../src/versions { Version }
import ./letter_fields { LetterFields }
import ./parts { Field, FormButtons, Modal }
import ./reports { NewsMark, ReportText }

// The story follows the log while this is open, and someone may be away writing for an hour. So
// whatever arrives meanwhile is marked as new, and can only be ticked by itself.
pub view StoryPanel(sponsor_id: Str, name: Str, story: Story, writer: Str, may_waive: Bool) {
  var shown_all_along = Set.of(story.untold.map(item => item.id))
  var ticks = Map<Text, Version>()  // How each thing read when it was ticked.
  var shows_withdrawn = false
  live withdrawn = story.withdrawn.filter(
    item => @shows_withdrawn or @shown_all_along.has(item.id) or @ticks.has(item.id)
  )
  live shown = (story.untold + @withdrawn).sorted_by(item => item.report.order())
  live ticked = @shown.map(item => item.id).filter(id => @ticks.has(id))
  live familiar = story.untold.map(item => item.id).filter(id => @shown_all_along.has(id))

  // News that comes back, because its letter was undone, is as new as any other arrival.
  task forget_what_has_left {
    restart on @shown

    ids = Set.of(@shown.map(item => item.id))
    @shown_all_along.retain(id => ids.has(id))
    @ticks.retain((id, _) => ids.has(id))
  }

  fn set_tick(id: Str, is_ticked: Bool) {
    if is_ticked {
      @ticks[id] = story.versions.get(id) else :entry(fixes: 0)
    } else {
      _ = @ticks.swap_remove(id)
    }
  }

  <section class="card stack" aria-label="Untold story">
    <header class="row">
      <h2>"Untold story"</h2>
      if @familiar.size > 1 {
        <button class="small end" on.click={for id in copy @familiar { set_tick(id, true) }}>
          if @familiar.size == @shown.size {
            "Tick all {@familiar.size}"
          } else {
            "Tick the {@familiar.size} from before"
          }
        </button>
      }
    </header>
    if @shown.is_empty() {
      <p class="empty">"{name} has heard everything so far."</p>
    } else {
      // allow(unchecked-edit): This only adds a letter, and its ticks start empty.
      <form
        data-never-store=""
        on.submit={
          await Server.letters.mark_told(sponsor_id, @ticked, form, ticked_versions: @ticks)
          @ticks = Map()
          form.reset()
          toasts.show("Marked as told.", kind: :success)
        }
      >
        <ol class="timeline story">
          for item in @shown {
            <NewsRow
              item={item}
              is_ticked={@ticks.has(item.id)}
              is_new={not @shown_all_along.has(item.id)}
              is_withdrawn={@withdrawn.has(item)}
              is_corrected={story.corrected.has(item.id)}
              is_waivable={story.waivable.has(item.id)}
              on.tick={set_tick(item.id, value)}
            />
          }
        </ol>
        to_draft = story.untold.filter(item => @ticked.is_empty() or @ticks.has(item.id))
        if not to_draft.is_empty() {
          <DraftLetter text={wording.draft(name, to_draft, writer)}/>
        }
        <LetterFields/>
        <footer>
          <p class="muted">"Tick only what you've told {name}. The rest stays untold."</p>
          <button class="primary" disabled={@ticked.is_empty()}>
            "Mark {@ticked.size} of {@shown.size} as told"
          </button>
        </footer>
      </form>
    }
    for item in story.untold if may_waive and story.waivable.has(item.id) {
      <Waiver sponsor_id={sponsor_id} name={name} loss={item}/>
    }
    if @withdrawn.size < story.withdrawn.size {
      <button class="link small" on.click={@shows_withdrawn = true}>
        "Wrote about something that has since been withdrawn?"
      </button>
    }
  </section>
}

view NewsRow(
  item: News,
  is_ticked: Bool,
  is_new: Bool,
  is_withdrawn: Bool,
  is_corrected: Bool,
  is_waivable: Bool,
  on.tick: Bool,
) {
  <li class.withdrawn={is_withdrawn}>
    <NewsMark item={item}/>
    <label>
      <span class="words">
        <ReportText
          report={item.report}
          nest_code={item.nest_code}
          is_withdrawn={is_withdrawn or item.correction is not none}
        />
        if item.correction is some(reason) {
          <span class="warning">"They were told this, but it was wrong: {reason}"</span>
        }
        if item.ending is some(loss) {
          <span class="warning">{wording.ending(loss, item.nest_code)}</span>
        }
        if is_waivable {
          <span class="warning">
            "Still owed, since its letter was undone. If the nest was never theirs, an admin can waive it."
          </span>
        }
        if is_corrected {
          <span class="warning">
            "Withdrawn, and they've had the correction. If you've told them this since, tick it and undo that correction."
          </span>
        } else if is_withdrawn {
          <span class="warning">
            "Withdrawn. Tick it only if you've already told them, and a correction will follow."
          </span>
        } else if is_new {
          <span class="badge warning">"New since you opened this page"</span>
        }
      </span>
      <input
        type="checkbox"
        aria-label="Told: {item.headline()} at {item.nest_code}"
        checked={is_ticked}
        on.change={on.tick(checked)}
      />
    </label>
  </li>
}

view Waiver(sponsor_id: Str, name: Str, loss: News) {
  live what = "“{loss.headline()}” at {loss.nest_code}, {locale.date(loss.report.date)}"
  var is_asking = false

  <button class="link small" on.click={@is_asking = true}>"Waive {@what}"</button>
  if @is_asking {
    <Modal title="Waive this loss for {name}?" on.close={@is_asking = false}>
      <form
        data-never-store=""
        on.submit={
          await Server.amendments.waive(sponsor_id, loss.id, form)
          @is_asking = false
        }
      >
        <p>"{name} won't be owed {@what}, and it will no longer hold their renewals."</p>
        <Field label="Why?" name="reason" autocomplete="off" required/>
        <FormButtons submit="Waive the loss" on.cancel={@is_asking = false}/>
      </form>
    </Modal>
  }
}

view DraftLetter(text: Str) {
  action copy_draft() {
    skip if running

    if await Clipboard.write(text) {
      toasts.show("Copied. Mark the news as told once you've sent it.")
    } else {
      toasts.show("This browser wouldn't copy it. Select the text instead.", kind: :error)
    }
  }

  <details>
    <summary>"A draft to start from"</summary>
    <p class="draft">{text}</p>
    <div class="row">
      <button type="button" on.click={copy_draft()}>
        <Icon name={icons.copy_icon}/>"Copy the draft"
      </button>
      <small class="muted">"It has what's ticked, or the whole story if nothing is."</small>
    </div>
  </details>
}
