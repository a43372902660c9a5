import tasks
import server/scenarios { TestClient, anonymous, kill, start, wait }
import ./helpers/casts { cast, Cast, fay_and_sam }
import ./helpers/field_work { found, log_of, new_event, new_nest }
import ./main { play }
import ./people { invited }

with scenarios

fn headlines(reader: TestClient, nest_id: Str) -> List<Text> {
  log_of(reader, nest_id).map(entry => entry.report.headline())
}

test "the log goes by when things happened, and not by when they were entered" {
  play(() => {
    fay = invited("fay", :field)
    a1 = new_nest(fay, "A1")
    _ = new_event(fay, a1, :chicks_lost, "2027-02-10")
    _ = new_event(fay, a1, :chicks_hatched, "2027-02-10", 2)
    _ = new_event(fay, a1, :eggs_laid, "2027-01-05", 2)
    expect headlines(fay, a1) == ["1 chick lost", "2 chicks hatched", "2 eggs laid"]
    expect fay.send(Server.nests.list())[0].brood.summary() == "1 chick"
  })
}

test "no two nests have the same code, however it's typed" {
  play(() => {
    fay = invited("fay", :field)
    (_, b2) = (new_nest(fay, "A1"), new_nest(fay, "B2"))
    expect new_nest(fay, " a1 ") fails e and e.message == "There's already a nest A1."
    was = NestDetails { code: "B2", area: "Cove" }
    expect fay.send(Server.fieldwork.edit_nest(b2, Edit.of(was, NestDetails {
      ..was,
      code: "A1",
    }))) fails e and e.field == "code"

    expect fay.send(Server.fieldwork.edit_nest(b2, Edit.of(was, NestDetails {
      ..was,
      area: "Dunes",
    }))).area == "Dunes"
  })
}

test "a date is refused until it has come somewhere on Earth" {
  play(() => {
    fay = invited("fay", :field)
    a1 = new_nest(fay, "A1")
    expect new_event(fay, a1, :nest_lost, "0027-02-01") fails e
      and e.message == "Check the year of that date."
    expect new_event(fay, a1, :eggs_laid, "2027-03-02") fails e
      and e.message == "That date hasn't come yet."
    wait(1h)
    _ = new_event(fay, a1, :eggs_laid, "2027-03-02")
  })
}

test "a date before 1950 is refused as a slip" {
  play(() => {
    Cast { fay, a1, .. } = cast()
    expect new_event(fay, a1, :nest_lost, "1949-12-31") fails e
      and e.message == "Check the year of that date."
    _ = new_event(fay, a1, :nest_lost, "1950-01-01")
  })
}

test "a wrong entry stays in the log, but no longer counts" {
  play(() => {
    fay = invited("fay", :field)
    a1 = new_nest(fay, "A1")
    (laid, lost) =
      (new_event(fay, a1, :eggs_laid, "2027-01-05"), new_event(fay, a1, :nest_lost, "2027-01-09"))
    fay.send(Server.fieldwork.withdraw(lost, "Wrong nest"))
    expect fay.send(Server.fieldwork.withdraw(lost, "Again")) fails e
      and e.message.contains("already")

    // A correction that's refused leaves the entry standing.
    for date in ["2027-01-05", "2028-01-05"] {
      expect fay.send(Server.fieldwork.correct(laid, found(:eggs_laid, date), "Oops")) fails e
        and e.kind is :invalid
    }

    _ = fay.send(Server.fieldwork.correct(laid, found(:eggs_laid, "2027-01-05", 2), "Miscounted"))
    page = fay.send(Server.nests.one(a1))
    expect page.brood.summary() == "2 eggs"
    expect page.entries.map(it => it.withdrawn?.reason else "") == ["Wrong nest", "", "Miscounted"]
  })
}

test "when three people enter the same thing at once, it's logged once" {
  play(() => {
    team = ["fay", "finn", "flo"].map(name => invited(name, :field))
    a1 = new_nest(team[0], "A1")
    replies = tasks.map_index(
      3,
      i => team[i].post_call(Server.fieldwork.enter(a1, found(:nest_lost, "2027-02-01"))),
    )
    expect replies.count(reply => reply.contains("That's already in this nest's log.")) == 2
    kill()
    start([])
    expect headlines(team[0], a1) == ["Nest lost"]
  })
}

test "supporter staff can only read the log, and a stranger can't even do that" {
  play(() => {
    (fay, sam) = fay_and_sam()
    a1 = new_nest(fay, "A1")
    lost = new_event(fay, a1, :nest_lost, "2027-02-01")
    expect headlines(sam, a1) == ["Nest lost"]
    expect sam.send(Server.fieldwork.withdraw(lost, "It's in my way")) fails e
      and e.message == "Only field staff can change the nest log."
    expect headlines(anonymous(), a1) fails e and e.kind is :signed_out
  })
}
