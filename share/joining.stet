// Nobody creates their own account, since a stranger's counts would change the advice. A grower
// invites each person.
pub const anyone_may_join = false
