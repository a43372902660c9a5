import tasks
import server/scenarios
import ../share/renewal_stage { RenewalStage }
import ./account { signed_in }
import ./fieldwork
import ./helpers/casts { cast, Cast, fay_and_sam }
import ./helpers/field_work { day, found, new_event, new_nest }
import ./helpers/office_work {
  ask, expect_held, new_sponsor, seen_now, stage_of, tell, term, to_hear,
}
import ./main { play }
import ./people { invited }

with scenarios

const ada_is_held = "Ada hasn't been told of a loss. Tell them before you ask them to renew."

test "a request is held until every loss is told, even for an admin" {
  play(() => {
    Cast { fay, sam, a1, ada } = cast()
    _ = new_event(fay, a1, :eggs_laid, "2027-01-05", 2)
    losses = [
      new_event(fay, a1, :eggs_lost, "2027-01-09"),
      new_event(fay, a1, :chicks_lost, "2027-02-20"),
    ]
    for loss in losses {
      expect stage_of(sam, ada) is :held
      expect_held(sam, ada)
      expect_held(signed_in("admin"), ada)
      tell(sam, ada, [loss])
    }

    // Good news that's untold holds nothing.
    expect stage_of(sam, ada) is :ready
    ask(sam, ada)
    expect ask(sam, ada) fails e and e.message == "A renewal request is already open."
  })
}

test "a loss from the 90 days before the start holds a request, though it was already in the log" {
  play(() => {
    (fay, sam) = fay_and_sam()
    a1 = new_nest(fay, "A1")
    _ = new_event(fay, a1, :eggs_lost, "2026-10-06")  // This is 91 days before.
    adult_lost = new_event(fay, a1, :adult_lost, "2026-10-07")
    _ = new_event(fay, a1, :eggs_laid, "2026-11-10")
    nest_lost = new_event(fay, a1, :nest_lost, "2027-01-02")
    bo = new_sponsor(sam, "Bo", a1, starts: "2027-01-05", paid_until: "2027-02-01")
    expect to_hear(sam, bo) == ["Adult lost", "Nest lost"]
    for loss in [adult_lost, nest_lost] {
      expect_held(sam, bo)
      tell(sam, bo, [loss])
    }

    ask(sam, bo)
    expect stage_of(sam, bo) is :asked
  })
}

test "a loss at one of their nests holds the request for another, and nobody else's" {
  play(() => {
    Cast { fay, sam, a1, ada } = cast()
    b2 = new_nest(fay, "B2")
    sam.send(Server.sponsorships.add(ada, b2, term(paid_until: "2026-12-31")))
    _ = new_event(fay, b2, :adult_lost, "2027-02-01")
    expect_held(sam, ada)
    ask(sam, new_sponsor(sam, "Bo", a1))
  })
}

test "a loss puts an open request on hold, but a payment is still recorded" {
  play(() => {
    Cast { fay, sam, a1, ada } = cast()
    ask(sam, ada)
    _ = new_event(fay, a1, :nest_lost, "2027-02-01")
    expect stage_of(sam, ada) is :asked_and_held
    expect sam.send(Server.renewals.record(seen_now(sam, ada), day("2027-03-31"), "")) fails e
      and e.field == "paid_until"
    sam.send(Server.renewals.record(seen_now(sam, ada), day("2028-03-31"), ""))
    expect stage_of(sam, ada) is :paid_up and to_hear(sam, ada) == ["Nest lost"]
  })
}

test "a screen from before a request was opened and canceled can't open it again" {
  play(() => {
    Cast { sam, ada, .. } = cast()
    stale = seen_now(sam, ada)
    ask(sam, ada)
    sam.send(Server.renewals.cancel_request(seen_now(sam, ada)))
    expect sam.send(Server.renewals.open_request(stale)) fails e and e.code == "changed_elsewhere"
  })
}

test "a request that races a loss is either refused or put on hold" {
  play(() => {
    Cast { fay, sam, a1, ada } = cast()
    (asking, entering) = (
      Server.renewals.open_request(seen_now(sam, ada)),
      Server.fieldwork.enter(a1, found(:nest_lost, "2027-02-01")),
    )
    simulate(only: [], () => {
      replies = tasks.map_index(2, i => if i == 0 {
        sam.post_call(asking)
      } else {
        fay.post_call(entering)
      })

      expected: RenewalStage = if replies[0].contains(ada_is_held) {
        :held
      } else {
        :asked_and_held
      }

      expect stage_of(sam, ada) == expected
    })
  })
}

test "of two people who record a renewal at once, only one succeeds" {
  play(() => {
    Cast { sam, ada, .. } = cast()
    (seen, dates) = (seen_now(sam, ada), [day("2028-03-31"), day("2029-03-31")])
    staff = [sam, invited("sue", :supporter)]
    replies =
      tasks.map_index(2, i => staff[i].post_call(Server.renewals.record(seen, dates[i], "")))
    expect replies.count(reply => reply.contains("changed_elsewhere")) == 1
  })
}

test "a sponsorship is due from 60 days before it runs out" {
  play(() => {
    Cast { sam, a1, .. } = cast()
    _ = new_sponsor(sam, "In 61 days", a1, paid_until: "2027-05-01")
    _ = new_sponsor(sam, "In 60 days", a1, paid_until: "2027-04-30")
    _ = new_sponsor(sam, "Overdue", a1, paid_until: "2027-01-01")
    expect sam.send(Server.renewals.due()).map(it => it.sponsor_name)
      == ["Overdue", "Ada", "In 60 days"]
  })
}
