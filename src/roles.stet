// Each account has one role, which is saved as its rank (`user.role`). An export that takes `Staff`
// in place of `User` refuses anyone whose rank is below a helper's.

pub type Role = camper | helper | farmer

// Ranks are saved with the accounts, so these numbers can't change.
pub table Role.rank(self) -> Int {
  :camper => 0
  :helper => 1
  :farmer => 5
}

// Whoever joins has rank 0. The claims about who may do what go by these ranks, so if a stranger
// ranked as a helper, they would all still be true.
claim 0 == Role.camper.rank() and Role.camper.rank() < Role.helper.rank() < Role.farmer.rank()

pub fn with_rank(rank: Int) -> Role {
  Role.all.filter(role => role.rank() <= rank).max_by(role => role.rank()) else :camper
}
