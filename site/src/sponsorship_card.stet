// One of a sponsor's nests, with everything that can be done to the sponsorship.
import calls
import editing { Draft }
import icons { Icon }
import locale
import widgets/dialog
import widgets/menus
import ../../src/amendments
import ../../src/sponsorships { SponsoredNest, Standing }
import ./nest_drawing { NestDrawing }
import ./parts { Field, FormButtons, Modal }
import ./renewal_actions { RenewalButtons, Timing }

pub view SponsorshipCard(name: Str, sponsored: SponsoredNest) {
  live standing = sponsored.standing

  <section class="card sponsorship">
    <NestDrawing brood={sponsored.brood}/>
    <div class="row">
      <h2>
        <a href="/nests/{@standing.nest_id}">
          <span class="code">{sponsored.nest.code}</span>
          " {sponsored.nest.pair else sponsored.nest.area}"
        </a>
      </h2>
      <Amendments name={name} code={sponsored.nest.code} standing={@standing}/>
    </div>
    <div>
      <p class="state">{sponsored.brood.summary()}</p>
      <p><span class="badge {sponsored.stage.tone}">{sponsored.stage.label}</span></p>
      <p class="timing">"Since {locale.date(@standing.term.starts)}"</p>
      <Timing standing={@standing}/>
    </div>
    <div class="row"><RenewalButtons name={name} sponsored={sponsored}/></div>
  </section>
}

view Amendments(name: Str, code: Str, standing: Standing) {
  live decision = calls.deciding_on(standing)
  var is_correcting = false
  var is_ending = false

  action remove() {
    skip if running

    detail = "This is for a nest that was entered by mistake. They'll be owed none of its news, apart from corrections."
    if await dialog.confirm(
      "Remove nest {code} from {name}?",
      detail,
      accept: "Remove",
      is_destructive: true,
    ) {
      await Server.amendments.remove(@decision.seen)
    }
  }

  <menus.Menu class="ghost icon end" aria-label="Change the sponsorship of {code}">
    view label() { <Icon name={icons.ellipsis}/> }
    <menus.MenuItem on.click={@is_correcting = true}>"Correct the dates"</menus.MenuItem>
    if standing.status is :ended(_) {
      <menus.MenuItem on.click={await Server.amendments.resume(@decision.seen)}>
        "Resume it"
      </menus.MenuItem>
    } else {
      <menus.MenuItem on.click={@is_ending = true}>"End it"</menus.MenuItem>
    }
    <menus.MenuItem on.click={remove()}>"Remove it as a mistake"</menus.MenuItem>
  </menus.Menu>
  if @is_correcting {
    <TermDialog standing={standing} on.close={@is_correcting = false}/>
  }
  if @is_ending {
    <Modal title="End {name}'s sponsorship of {code}?" on.close={@is_ending = false}>
      <form
        data-never-store=""
        on.submit={
          await Server.amendments.end(@decision.seen, form)
          @is_ending = false
        }
      >
        <p>"They'll still be owed the news up to today, but nothing after it."</p>
        <Field label="Why (optional)" name="note" autocomplete="off"/>
        <FormButtons submit="End sponsorship" on.cancel={@is_ending = false}/>
      </form>
    </Modal>
  }
}

view TermDialog(standing: Standing, on.close) {
  var draft = Draft.of(standing.term)

  <Modal title="Correct the dates" on.close={on.close()}>
    <form
      data-never-store=""
      edits={edit @draft}
      key={standing.nest_id}
      on.submit={
        await Server.amendments.correct_term(standing.sponsor_id, standing.nest_id, form)
        on.close()
      }
    >
      <div class="side-by-side">
        <Field label="Starts" type="date" value={edit @draft.starts} required/>
        <Field label="Paid until" type="date" value={edit @draft.paid_until} required/>
      </div>
      <FormButtons submit="Save" on.cancel={on.close()}/>
    </form>
  </Modal>
}
