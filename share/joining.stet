// Whether people can create their own accounts. Every volunteer sees the seniors' phone numbers and
// diets, so a coordinator has to invite each one.
pub const anyone_may_join = false
