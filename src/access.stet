// Who may see and do what. Queries and mutations get their rows from these functions, and don't
// test the user themselves.
import calls
import server/backend { User }
import ../share/roles { Role }
import ./state { Nest, State }

pub type Action = read_log | write_log | manage_team

// The first row that matches wins.
table role_may(role: Role, action: Action) -> Bool {
  :admin | _          => true
  _      | :read_log  => true
  :field | :write_log => true
  _      | _          => false
}

table refusal(action: Action) -> Str {
  :read_log    => "Only the team can read the nest log."
  :write_log   => "Only field staff can change the nest log."
  :manage_team => "Only an admin can manage the team."
}

pub fn may(rank: Int, action: Action) -> Bool { role_may(roles.with_rank(rank), action) }

pub fn permit(user: User, action: Action) {
  if not may(user.role, action) { fail calls.forbidden(refusal(action)) }
}

// ## The nest log

pub fn nest(db: State, user: User, id: Str, action: Action) -> Nest {
  permit(user, action)
  db.nests.get(id) else fail calls.not_found("There's no such nest.")
}

// Every nest, with its id.
pub fn nests(db: State, user: User) -> List<(Text, Nest)> {
  permit(user, :read_log)
  db.nests.all().to_list()
}
