// Each account has one role, which is saved as its rank (`user.role`). A role may do all that the
// lower ones may. Whoever creates their own account starts out waiting.

// The gap in the ranks is for roles that are added later, since a saved rank can't change its
// meaning.
pub table Role | rank: Int | title: Str {
  waiting      | 0         | "Waiting"
  volunteer    | 1         | "Volunteer"
  leader       | 2         | "Patrol leader"
  coordinator  | 5         | "Coordinator"
}

pub fn with_rank(rank: Int) -> Role {
  Role.all.filter(role => role.rank <= rank).max_by(role => role.rank) else :waiting
}

pub fn may_lead(rank: Int) -> Bool { rank >= Role.leader.rank }
pub fn may_coordinate(rank: Int) -> Bool { rank >= Role.coordinator.rank }
