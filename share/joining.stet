// Whether people can create their own accounts. They can't, since a stranger could then read about
// the team's code and skew its figures. A lead invites each of them.
pub const anyone_may_join = false
