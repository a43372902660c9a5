// The buttons that move a sponsorship toward renewal, on a sponsor's page and in the list of
// renewals.
import calls
import icons { Icon }
import locale
import time
import widgets/toasts
import ../../src/renewals
import ../../src/sponsorships { SponsoredNest, Standing }
import ./parts { a_year_after, Field, FormButtons, Modal }

pub view RenewalButtons(name: Str, sponsored: SponsoredNest) {
  live decision = calls.deciding_on(sponsored.standing)
  live whose = "{name} at {sponsored.nest.code}"
  live paid_until = sponsored.standing.term.paid_until
  var is_renewing = false

  if sponsored.standing.status is :running {
    <button
      class="small"
      aria-label="Open request for {@whose}"
      disabled={not sponsored.may_ask}
      on.click={await Server.renewals.open_request(@decision.seen)}
    >
      if not sponsored.may_ask { <Icon name={icons.lock}/> }
      "Open request"
    </button>
  } else if sponsored.standing.status is :asked(_) {
    <button
      class="small"
      aria-label="Cancel request for {@whose}"
      on.click={await Server.renewals.cancel_request(@decision.seen)}
    >
      "Cancel request"
    </button>
  }
  if sponsored.stage is not :ended {
    <button class="small" aria-label="Record renewal for {@whose}" on.click={@is_renewing = true}>
      "Record renewal"
    </button>
  }
  if @is_renewing {
    <Modal title="Record a renewal" on.close={@is_renewing = false}>
      // allow(unchecked-edit): The date is only a suggestion, and the decision notices a change.
      <form
        data-never-store=""
        on.submit={
          await Server.renewals.record(@decision.seen, form)
          @is_renewing = false
          toasts.show("The renewal has been recorded.", kind: :success)
        }
      >
        <p>"{name} has paid for nest {sponsored.nest.code} until {locale.date(@paid_until)}."</p>
        <Field
          label="Now paid until"
          name="paid_until"
          type="date"
          value={a_year_after(@paid_until)}
          required
        />
        <Field label="Amount or reference (optional)" name="note" autocomplete="off"/>
        <FormButtons submit="Save renewal" on.cancel={@is_renewing = false}/>
      </form>
    </Modal>
  }
}

pub view Timing(standing: Standing) {
  live until = standing.term.paid_until
  live days_left = time.days_between(parts.today, @until)

  <p class="timing">
    if standing.status is :ended(at) {
      "Ended {locale.moment_date(at)}"
    } else if @days_left < 0 {
      <span class="danger">"Ran out {locale.date(@until)}"</span>
    } else {
      "Paid until {locale.date(@until)} · {@days_left.with_noun("day", "days")} left"
    }
  </p>
  if standing.status is :asked(since) {
    <p class="timing">"Request opened {locale.moment_date(since)}"</p>
  }
}
