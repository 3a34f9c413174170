// Whether people can create their own accounts. The register describes unreleased work, so a
// manager has to invite each of them.
pub const anyone_may_join = false
