import tasks
import server/scenarios { kill, start }
import ./fieldwork
import ./helpers/casts { cast, Cast }
import ./helpers/field_work { found, new_event, new_nest }
import ./helpers/office_work { new_sponsor, story_of, tell, term, to_hear, undoing_newest }
import ./main { play }
import ./people { invited }
import ./sponsorships

with scenarios

test "a story weaves a sponsor's nests together by date, and leaves out the others" {
  play(() => {
    Cast { fay, sam, a1, ada } = cast()
    (b2, c3) = (new_nest(fay, "B2"), new_nest(fay, "C3"))
    sam.send(Server.sponsorships.add(ada, b2, term()))
    _ = new_event(fay, a1, :chicks_hatched, "2027-02-10")
    _ = new_event(fay, b2, :adult_lost, "2027-01-20")
    _ = new_event(fay, c3, :nest_lost, "2027-01-25")
    _ = new_event(fay, a1, :eggs_laid, "2027-01-05")
    expect to_hear(sam, ada) == ["1 egg laid", "Adult lost", "1 chick hatched"]
  })
}

test "other news from before a sponsorship only counts if it was recent, and was entered late" {
  play(() => {
    Cast { fay, sam, a1, .. } = cast()
    _ = new_event(fay, a1, :pair_back, "2027-01-31")
    _ = new_event(fay, a1, :eggs_laid, "2027-02-01")
    fay.send(Server.fieldwork.withdraw(new_event(fay, a1, :eggs_laid, "2027-01-30"), "Wrong nest"))
    bo = new_sponsor(sam, "Bo", a1, starts: "2027-02-01")
    expect story_of(sam, bo).withdrawn.is_empty()
    expect to_hear(sam, bo) == ["1 egg laid"]

    // These are 91 and 90 days before the start.
    _ = new_event(fay, a1, :chicks_lost, "2026-11-02")
    _ = new_event(fay, a1, :chicks_hatched, "2026-11-02")
    _ = new_event(fay, a1, :chicks_fledged, "2026-11-03")
    _ = new_event(fay, a1, :nest_lost, "2026-11-03")
    expect to_hear(sam, bo) == ["1 chick fledged", "Nest lost", "1 egg laid"]
  })
}

test "telling covers only what was ticked, for that sponsor, and lasts through a restart" {
  play(() => {
    Cast { fay, sam, a1, ada } = cast()
    bo = new_sponsor(sam, "Bo", a1)
    hatched = new_event(fay, a1, :chicks_hatched, "2027-02-10")

    // This is entered after Sam's screen was drawn, with an earlier date than what he ticks.
    _ = new_event(fay, a1, :eggs_lost, "2027-01-20")
    tell(sam, ada, [hatched])
    kill()
    start([])
    expect to_hear(sam, ada) == ["1 egg lost"]
    expect to_hear(sam, bo) == ["1 egg lost", "1 chick hatched"]
  })
}

test "a letter has to cover something, and only that sponsor's news" {
  play(() => {
    Cast { fay, sam, a1, ada } = cast()
    laid = new_event(fay, a1, :eggs_laid, "2027-01-05")
    elsewhere = new_event(fay, new_nest(fay, "B2"), :nest_lost, "2027-01-05")
    expect tell(sam, ada, []) fails e and e.message == "Tick what you told Ada about."
    expect tell(sam, ada, [laid, elsewhere]) fails e
      and e.message == "Some of that isn't news for Ada."
    expect tell(fay, ada, [laid]) fails e and e.kind is :forbidden
    expect to_hear(sam, ada) == ["1 egg laid"]
  })
}

test "of two people who mark the same news at once, the second hears of the first" {
  play(() => {
    Cast { fay, sam, a1, ada } = cast()
    loss = new_event(fay, a1, :nest_lost, "2027-02-01")
    staff = [sam, invited("sue", :supporter)]
    replies =
      tasks.map_index(2, i => staff[i].post_call(Server.letters.mark_told(ada, [loss], :phone, "")))
    expect replies.count(reply => reply.contains("Someone has just marked")) == 1
    expect to_hear(staff[0], ada).is_empty()
  })
}

test "only those who were told of a wrong entry are owed a correction" {
  play(() => {
    Cast { fay, sam, a1, ada } = cast()
    bo = new_sponsor(sam, "Bo", a1)
    wrong = new_event(fay, a1, :chicks_fledged, "2027-02-01")
    tell(sam, ada, [wrong])
    _ = fay.send(Server.fieldwork.correct(wrong, found(:chicks_lost, "2027-02-01"), "Found dead"))
    expect to_hear(sam, ada) == ["Correction to “1 chick fledged”", "1 chick lost"]
    expect to_hear(sam, bo) == ["1 chick lost"]

    tell(sam, ada, [story_of(sam, ada).untold[0].id])
    expect to_hear(sam, ada) == ["1 chick lost"]
  })
}

test "undoing a letter makes its news untold again, and can't undo a later one" {
  play(() => {
    Cast { fay, sam, a1, ada } = cast()
    tell(sam, ada, [new_event(fay, a1, :eggs_laid, "2027-01-05")])
    loss = new_event(fay, a1, :nest_lost, "2027-02-01")
    tell(sam, ada, [loss])
    undoing = undoing_newest(sam, ada)
    sam.send(undoing)
    expect to_hear(sam, ada) == ["Nest lost"]

    tell(sam, ada, [loss])
    expect sam.send(undoing) fails e and e.message == "sam has already undone that."
    expect to_hear(sam, ada).is_empty()
  })
}

test "a corrected number is taken back before the right one is given" {
  play(() => {
    Cast { fay, sam, a1, ada } = cast()
    wrong = new_event(fay, a1, :eggs_lost, "2027-02-01")
    tell(sam, ada, [wrong])
    _ = fay.send(Server.fieldwork.correct(wrong, found(:eggs_lost, "2027-02-01", 2), "It was both"))
    expect to_hear(sam, ada) == ["Correction to “1 egg lost”", "2 eggs lost"]
  })
}
