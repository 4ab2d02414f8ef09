// Whether people can create their own accounts. If not, staff have to invite each of them.
// Someone who joined would choose their own name, which State.rules forbids.
pub const anyone_may_join = false
