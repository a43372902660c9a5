// One nest, with its log, and its sponsors for those who may see them.
import icons { Icon }
import widgets/menus
import ../../src/account
import ../../src/nests { LogEntry }
import ./event_forms { CorrectionDialog, NewEventForm, TypoDialog, WithdrawalDialog }
import ./layout { Shell }
import ./nest_drawing { NestDrawing }
import ./nest_forms { NestEditor }
import ./nest_sponsors { NestSponsors }
import ./reports { KindMark, ReportText }

view NestScreen(id: Text) at "/nests/{id}" in Shell {
  live me = await Server.account.me()
  live page = await Server.nests.one(id)
  live may_write = @me.allowed.has(:write_log)
  live sees_sponsors = @me.allowed.has(:keep_book)
  var is_editing = false

  <title>"Nest {@page.nest.code}"</title>
  <header class="nest-heading">
    <div class="portrait"><NestDrawing brood={@page.brood}/></div>
    <hgroup>
      <h1><span class="code">{@page.nest.code}</span>" {@page.nest.pair else ""}"</h1>
      <p>"{@page.nest.area} · {@page.brood.summary()}"</p>
    </hgroup>
    if @may_write {
      <button aria-label="Edit nest" on.click={@is_editing = true}>
        <Icon name={icons.pencil}/><span class="wide-only">"Edit nest"</span>
      </button>
    }
  </header>
  <div class="with-aside" class.two-beside={@may_write and @sees_sponsors}>
    <div class="card stack log">
      <h2>"Log"</h2>
      if @page.entries.is_empty() {
        <p class="empty">"Nothing has been entered for this nest yet."</p>
      }
      <ol class="timeline">
        for entry in @page.entries { <EntryRow entry={entry} may_write={@may_write}/> }
      </ol>
    </div>
    if @may_write { <NewEventForm nest_id={id}/> }
    if @sees_sponsors { <NestSponsors nest_id={id}/> }
  </div>
  if @is_editing {
    <NestEditor id={id} nest={@page.nest} on.close={@is_editing = false}/>
  }
}

view EntryRow(entry: LogEntry, may_write: Bool) {
  var is_fixing = false
  var is_correcting = false
  var is_withdrawing = false

  <li tabindex="-1" class.withdrawn={entry.withdrawn is not none}>
    <KindMark kind={entry.report.kind}/>
    <div class="words">
      <ReportText report={entry.report} is_withdrawn={entry.withdrawn is not none}/>
      <small>"Entered by {entry.entered_by}"</small>
      if entry.fixed_by is some(name) { <small>"Fixed by {name}"</small> }
      if entry.withdrawn is some(withdrawn) {
        <small>"Withdrawn by {withdrawn.by}: {withdrawn.reason}"</small>
      }
    </div>
    if may_write and entry.withdrawn is none {
      <menus.Menu class="ghost icon" aria-label="Change {entry.report.headline()}">
        view label() { <Icon name={icons.ellipsis}/> }
        <menus.MenuItem on.click={@is_fixing = true}>"Fix a typo"</menus.MenuItem>
        <menus.MenuItem on.click={@is_correcting = true}>"Correct it"</menus.MenuItem>
        <menus.MenuItem on.click={@is_withdrawing = true}>"Withdraw it"</menus.MenuItem>
      </menus.Menu>
    }
    if @is_fixing {
      <TypoDialog entry={entry} on.close={@is_fixing = false}/>
    }
    if @is_correcting {
      <CorrectionDialog entry={entry} on.close={@is_correcting = false}/>
    }
    if @is_withdrawing {
      <WithdrawalDialog entry={entry} on.close={@is_withdrawing = false}/>
    }
  </li>
}
