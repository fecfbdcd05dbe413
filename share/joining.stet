// Whether people can create their own accounts. The board is for the resort's staff, so each of
// them is invited.
pub const anyone_may_join = false
