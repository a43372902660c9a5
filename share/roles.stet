// The kinds of people on the team. Each account has one role, which is saved as its rank.

// The gap in the ranks is for later roles, since a saved rank can't change its meaning.
pub table Role | rank: Int | title: Str        | duties: Str {
  field        | 0         | "Field staff"     | "Keep the nest log, and never see sponsors."
  supporter    | 1         | "Supporter staff" | "Look after sponsors and renewals, and read the nest log."
  admin        | 5         | "Admin"           | "Do both jobs, and manage the team, including other admins."
}

pub fn with_rank(rank: Int) -> Role {
  if rank >= Role.admin.rank {
    :admin
  } else if rank >= Role.supporter.rank {
    :supporter
  } else {
    :field
  }
}
