import calls { Seen }
import server/access_test { Customer }
import server/scenarios { TestClient, anonymous }
import server/two_worlds
import ../share/events { Kind }
import ./account { signed_in }
import ./amendments
import ./book { Contact }
import ./fieldwork
import ./helpers/casts { cast, Cast, fay_and_sam }
import ./helpers/field_work { day, found, new_event, new_nest }
import ./helpers/mailing_work { mail_everyone }
import ./helpers/office_work {
  ask, new_sponsor, seen_now, story_of, tell, term, to_hear, undoing_newest,
}
import ./letters
import ./mailings
import ./main { play }
import ./people { id_of, invited }
import ./renewals
import ./sending
import ./sponsors
import ./sponsorships { Standing }
import ./outbox

// The whole team works on one book, so every route is shared, and what matters is `refused`. The
// test finds each export by itself.
test "each role is refused every route that isn't meant for it" with scenarios {
  set_time_limit(5m)
  access_test.run(play, set_up_users, [:shared("/*")])
}

// This plays a scene twice, changing only a secret, and fails if any route then sends an outsider
// something different.
test "only admins can tell what a colleague's email address is" with scenarios {
  set_time_limit(5m)
  two_worlds.run(play, worlds => {
    (admin, bo) = (signed_in("admin"), invited("bo", :field))
    laid = new_event(bo, new_nest(bo, "A1"), :eggs_laid, "2027-02-01")
    _ = worlds.secretly_either(
      owner: admin,
      outsiders: [bo, anonymous()],
      () => admin.post_call(Server.people.invite("Ann", "ann@example.com", :field)),
      () => admin.post_call(Server.people.invite("Ann", "amy@example.com", :field)),
    )

    for outsider in [copy bo, anonymous()] {
      _ = outsider.post_call(Server.letters.mark_told("a guess", [laid], :email, ""))
      _ = outsider.post_call(Server.amendments.waive("a guess", laid, "A guess"))
      guess_at_mailing(outsider, "a guess", "a guess")
    }

    _ = bo.send(Server.fieldwork.correct(laid, found(:eggs_laid, "2027-02-01", 2), "Both"))
  })
}

test "nothing that field staff read or do shows that a nest has a sponsor" with scenarios {
  set_time_limit(5m)
  two_worlds.run(play, worlds => {
    (fay, sam) = fay_and_sam()
    a1 = new_nest(fay, "A1")
    loss = new_event(fay, a1, :nest_lost, "2027-02-01")
    adding = Server.sponsors.add(Contact { name: "Ada" }, a1, term())
    added = worlds.secretly(owner: sam, outsiders: [fay, anonymous()], () => sam.post_call(adding))

    ada = adding.result_in(added.body) else panic("Ada was added")
    for outsider in [copy fay, anonymous()] {
      guess_at_sponsorship(outsider, ada, a1)
      _ = outsider.post_call(Server.letters.mark_told(ada, [loss], :email, ""))
      _ = outsider.post_call(Server.amendments.waive(ada, loss, "A guess"))
      guess_at_mailing(outsider, ada, "a guess")
    }

    _ = fay.send(Server.fieldwork.correct(loss, found(:eggs_lost, "2027-02-01"), "One is left"))
  })
}

// Fay then touches each entry and each nest, since a warning such as "a sponsor was told of this"
// would only show for some of them.
test "field staff can't tell who was told, is owed a correction or was asked to renew"
    with scenarios {
  set_time_limit(5m)
  two_worlds.run(play, worlds => {
    (fay, sam) = fay_and_sam()
    (a1, b2) = (new_nest(fay, "A1"), new_nest(fay, "B2"))
    told = [Kind.eggs_laid, :chicks_hatched, :eggs_lost, :chicks_lost, :adult_lost].map(
      kind => new_event(fay, a1, kind, "2027-02-01")
    )
    for id in told[..2] { fay.send(Server.fieldwork.withdraw(id, "Wrong nest")) }

    adding = Server.sponsors.add(Contact { name: "Ada" }, a1, term())
    added = worlds.secretly(owner: sam, outsiders: [fay], () => {
      reply = sam.post_call(adding)
      ada = adding.result_in(reply.body) else panic("Ada was added")
      tell(sam, ada, told)
      tell(sam, ada, [story_of(sam, ada).untold[0].id])
      expect to_hear(sam, ada) == ["Correction to “1 chick hatched”"]
      ask(sam, ada)
      sam.send(Server.amendments.end(seen_now(sam, new_sponsor(sam, "Bo", b2)), ""))
      add_with_bounced_loss(sam, "Cy", a1)
      _ = mail_everyone(sam)
      reply
    })

    ada = adding.result_in(added.body) else panic("Ada was added")
    guess_at_sponsorship(fay, ada, a1)
    guess_at_mailing(fay, ada, "a guess")
    for id in told {
      _ = fay.post_call(Server.letters.mark_told(ada, [id], :email, ""))
      _ = fay.post_call(Server.amendments.waive(ada, id, "A guess"))
    }

    for id in told[2..] { fay.send(Server.fieldwork.fix_note(id, 0, "At dawn")) }
    fay.send(Server.fieldwork.withdraw(told[2], "It was a stone"))
    _ = fay.send(Server.fieldwork.correct(told[3], found(:chicks_lost, "2027-02-01", 2), "Both"))
    for nest_id in [a1, b2] { _ = new_event(fay, nest_id, :nest_lost, "2027-02-02") }
  })
}

// Adds a sponsor who is owed this nest's losses only because their letter was undone.
fn add_with_bounced_loss(staff: TestClient, name: Str, nest_id: Str) {
  id = new_sponsor(staff, name, nest_id)
  tell(staff, id, story_of(staff, id).untold.map(item => item.id))
  undoing = undoing_newest(staff, id)
  staff.send(Server.amendments.remove(seen_now(staff, id)))
  staff.send(undoing)
}

// two_worlds tries every route by itself, but can't make up arguments that suit these.
fn guess_at_sponsorship(outsider: TestClient, sponsor_id: Str, nest_id: Str) {
  guess = Seen.of(Standing { sponsor_id, nest_id, term: term(), status: :running, revision: 1 })
  _ = outsider.post_call(Server.amendments.resume(guess))
  _ = outsider.post_call(Server.renewals.cancel_request(guess))
  _ = outsider.post_call(Server.renewals.record(guess, day("2028-03-31"), ""))
}

fn guess_at_mailing(outsider: TestClient, sponsor_id: Str, id: Str) {
  _ = outsider.post_call(Server.mailings.prepare([sponsor_id], "A guess"))
  _ = outsider.post_call(Server.mailings.words_of(id, sponsor_id))
  _ = outsider.post_call(Server.outbox.one(id))
  _ = outsider.post_call(Server.outbox.download(id))
  _ = outsider.post_call(Server.sending.mark_sent(id, [sponsor_id], :email, ""))
  _ = outsider.post_call(Server.sending.drop(id, [sponsor_id]))
}

test "field staff can't tell that there's a mailing, even with its id" with scenarios {
  set_time_limit(5m)
  two_worlds.run(play, worlds => {
    Cast { fay, sam, a1, ada } = cast()
    loss = new_event(fay, a1, :nest_lost, "2027-02-01")
    preparing = Server.mailings.prepare([ada], "Summer news")
    reply =
      worlds.secretly(owner: sam, outsiders: [fay, anonymous()], () => sam.post_call(preparing))

    id = preparing.result_in(reply.body)?.id else panic("it was prepared")
    for outsider in [copy fay, anonymous()] {
      guess_at_mailing(outsider, ada, id)
      guess_at_sponsorship(outsider, ada, a1)
      _ = outsider.post_call(Server.letters.mark_told(ada, [loss], :email, ""))
      _ = outsider.post_call(Server.amendments.waive(ada, loss, "A guess"))
    }

    _ = fay.send(Server.fieldwork.correct(loss, found(:eggs_lost, "2027-02-01"), "One is left"))
  })
}

test "someone who moves to the field loses sight of sponsors at once" with scenarios {
  play(() => {
    Cast { sam, ada, .. } = cast()
    admin = signed_in("admin")
    admin.send(Server.people.set_role(id_of(admin, "sam"), :field))
    expect sam.send(Server.sponsors.contact_of(ada)) fails e
      and e.message == "Only supporter staff can see sponsors."
  })
}

// Each lists what the role may use after `except`, so a route that's added later is refused too.
// This one names each route, so add a new one to src/privacy.stet before you list it here.
const not_for_field_staff = """
  /_calls/* except /_calls/sign_out /_calls/session /_calls/account/sign_in
  /_calls/account/change_password /_calls/reset/send_link /_calls/reset/set_password
  /_calls/account/me /_calls/nests/list /_calls/nests/one /_calls/overview/count_with_losses
  /_calls/fieldwork/add_nest /_calls/fieldwork/edit_nest /_calls/fieldwork/enter
  /_calls/fieldwork/withdraw /_calls/fieldwork/correct /_calls/fieldwork/fix_note
  """

const not_for_supporter_staff = """
  /_calls/* except /_calls/account/* /_calls/reset/* /_calls/sign_out /_calls/session
  /_calls/nests/* /_calls/sponsors/* /_calls/sponsorships/* /_calls/letters/* /_calls/renewals/*
  /_calls/history/* /_calls/amendments/end /_calls/amendments/resume /_calls/amendments/remove
  /_calls/amendments/correct_term /_calls/overview/* /_calls/mailings/* /_calls/outbox/*
  /_calls/sending/* /_calls/story/*
  """

const not_for_leavers = """
  /_calls/* except /_calls/account/sign_in /_calls/reset/* /_calls/sign_out /_calls/session
  """

// This is called twice on one server, with two names.
fn set_up_users(name: Str) -> Customer {
  admin = signed_in("admin")
  (field, supporter) = (invited("field-{name}", :field), invited("office-{name}", :supporter))
  (signed_out, leaver) = (invited("old-{name}", :field), invited("left-{name}", :supporter))
  expect signed_out.post("/_calls/sign_out", "").status() == 204
  nest_id = new_nest(field, name)
  _ = new_event(field, nest_id, :eggs_laid, "2027-01-05")
  note_id = new_event(field, nest_id, :field_note, "2027-01-06", note: "Preenig")
  field.send(Server.fieldwork.fix_note(note_id, 0, "Preening"))
  _ = field.send(
    Server.fieldwork.correct(note_id, found(:field_note, "2027-01-06", note: "Asleep"), "Typo")
  )
  postal = ["postal", "other postal"].map(kind => {
    supporter.send(
      Server.sponsors.add(Contact { name: "{kind}-{name}", address: "4 Quay St" }, nest_id, term())
    )
  })

  posted_id = supporter.send(Server.mailings.prepare(postal, "By post")).id
  supporter.send(Server.sending.mark_sent(posted_id, postal, :post, ""))
  (reader, loyal) =
    (new_sponsor(supporter, name, nest_id), new_sponsor(supporter, "loyal-{name}", nest_id))
  mailing_id = supporter.send(Server.mailings.prepare([reader, loyal], name)).id
  supporter.send(Server.sending.drop(mailing_id, [reader]))
  supporter.send(Server.sending.mark_sent(mailing_id, [loyal], :phone, ""))
  renewing = seen_now(supporter, loyal)
  supporter.send(Server.renewals.record(renewing, day("2028-03-31"), ""))
  admin.send(Server.people.set_disabled(id_of(admin, "left-{name}"), true))
  Customer {
    people: [copy supporter, copy field],
    staff: [admin],
    staff_only: ["/_calls/people/*"],
    refused: [
      (signed_out, "/_calls/account/me"),
      (leaver, not_for_leavers),
      (field, not_for_field_staff),
      (supporter, not_for_supporter_staff),
    ],
  }
}
