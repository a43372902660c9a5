// The people whom a scene begins with.
import server/scenarios { TestClient }
import ../people { invited }
import ./field_work { new_nest }
import ./office_work { new_sponsor }

// Most scenes begin with Fay in the field, Sam in the office, and Ada sponsoring nest A1.
pub data Cast { fay: TestClient, sam: TestClient, a1: Text, ada: Text }

pub fn cast() -> Cast {
  (fay, sam) = (invited("fay", :field), invited("sam", :supporter))
  a1 = new_nest(fay, "A1")
  ada = new_sponsor(sam, "Ada", a1)
  Cast { fay, sam, a1, ada }
}
