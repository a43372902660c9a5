// The people whom a scene begins with, and the books that several scenes build on them.
import server/scenarios { TestClient }
import ../../share/events { Report }
import ../book { Contact, Term }
import ../fieldwork
import ../people { invited }
import ../sponsors
import ./field_work { new_event, new_nest }
import ./office_work { past_year, tell, term }

// Most scenes begin with Fay in the field, Sam in the office, and Ada sponsoring nest A1.
pub data Cast { fay: TestClient, sam: TestClient, a1: Text, ada: Text }

pub fn fay_and_sam() -> (TestClient, TestClient) {
  (invited("fay", :field), invited("sam", :supporter))
}

pub fn cast(adas_term: Term = term()) -> Cast {
  (fay, sam) = fay_and_sam()
  a1 = new_nest(fay, "A1")
  ada = sam.send(Server.sponsors.add(Contact { name: "Ada" }, a1, adas_term))
  Cast { fay, sam, a1, ada }
}

// Ada has been told of A1's only entry. Returns its id too.
pub fn cast_told_of(report: Report) -> (Cast, Text) {
  people = cast(past_year())
  id = people.fay.send(Server.fieldwork.enter(people.a1, report))
  tell(people.sam, people.ada, [id])
  (people, id)
}

pub data Typos { eggs: Text, loss: Text, bo: Text }

// Fay entered two events, each with a typo. Ada has been told of them, and Bo hasn't.
pub fn cast_with_typos() -> (Cast, Typos) {
  people = cast(past_year())
  Cast { fay, sam, a1, ada } = people
  eggs = new_event(fay, a1, :eggs_laid, "2026-11-05", 2, "Both look helthy")
  loss = new_event(fay, a1, :chicks_lost, "2026-12-20", 1, "A skau took it")
  bo = sam.send(Server.sponsors.add(Contact { name: "Bo" }, a1, past_year()))
  tell(sam, ada, [eggs, loss])
  (people, Typos { eggs, loss, bo })
}
