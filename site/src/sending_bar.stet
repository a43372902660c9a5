// The buttons that tick a mailing's letters, and mark those as sent or drop them.
import widgets/dialog
import widgets/toasts
import ../../share/news { Channel }
import ../../src/outbox { ListedLetter }
import ../../src/sending
import ./letter_fields { LetterFields }
import ./parts { FormButtons, Modal }

// `ticks` has sponsors' ids. One stays if a colleague sends or drops that letter, so that the
// server refuses the save and says whose it was.
pub view SendingBar(mailing_id: Text, letters: List<ListedLetter>, edit ticks: Set<Text>) {
  live waiting = letters.filter(it => it.delivery is :waiting)
  live by_email = @waiting.filter(it => it.has_email)
  live by_post = @waiting.filter(it => it.has_address and not it.has_email)
  live ticked = letters.filter(it => @ticks.has(it.sponsor_id))
  live ticked_ids = @ticked.map(it => it.sponsor_id)
  live count = @ticked.size.with_noun("letter", "letters")
  var is_marking = false

  // Earlier ticks may be on another page of the table, where nobody would notice them.
  fn tick_just(wanted: [ListedLetter]) { @ticks = Set.of(wanted.map(it => it.sponsor_id)) }

  action drop() {
    skip if running

    (ids, detail) = (copy @ticked_ids, "Their news stays untold, and can go in a new mailing.")
    if await dialog.confirm(
      "Drop {@count}?",
      detail,
      accept: "Drop for good",
      is_destructive: true,
    ) {
      await Server.sending.drop(mailing_id, ids)
      @ticks = Set()
    }
  }

  if @waiting.is_empty() and @ticked.is_empty() { return }
  <div class="row">
    <button class="small" disabled={@by_email.is_empty()} on.click={tick_just(@by_email)}>
      "Tick the {@by_email.size.with_commas()} with an email"
    </button>
    <button class="small" disabled={@by_post.is_empty()} on.click={tick_just(@by_post)}>
      "Tick the {@by_post.size.with_commas()} with only an address"
    </button>
    if @ticked.is_empty() {
      <button class="small" on.click={tick_just(@waiting)}>"Tick all"</button>
    } else {
      <button class="small" on.click={tick_just([])}>"Untick all"</button>
    }
  </div>
  <div class="row">
    <button class="primary" disabled={@ticked.is_empty()} on.click={@is_marking = true}>
      "Mark {@ticked.size.with_commas()} as sent"
    </button>
    <button disabled={@ticked.is_empty()} on.click={drop()}>
      "Drop {@ticked.size.with_commas()}"
    </button>
  </div>
  if @is_marking {
    <Modal title="Mark {@count} as sent" on.close={@is_marking = false}>
      // allow(unchecked-edit): The server refuses a letter that's no longer waiting.
      <form
        data-never-store=""
        on.submit={
          await Server.sending.mark_sent(mailing_id, @ticked_ids, form)
          @ticks = Set()
          @is_marking = false
          toasts.show("Marked as sent.", kind: :success)
        }
      >
        <p>"Only do this once they've gone out. What each one holds will count as told."</p>
        <LetterFields suggested={likely_channel(@ticked)}/>
        <FormButtons submit="Mark as sent" on.cancel={@is_marking = false}/>
      </form>
    </Modal>
  }
}

fn likely_channel(ticked: [ListedLetter]) -> Channel {
  if ticked.all(it => it.has_address) and not ticked.all(it => it.has_email) {
    :post
  } else {
    :email
  }
}
