// The colony's nests.
import server/backend { User }
import ./access
import ./state { State }

pub data ListedNest { key id: Text, code: Text }

export query list(user: User, db: State) -> List<ListedNest> {
  access.nests(db, user).map(((id, nest)) => ListedNest { id, code: nest.code })
}
