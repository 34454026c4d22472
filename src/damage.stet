// Damage labels.

// An outline that has no label says nothing about its building, which isn't the same as `intact`.
pub type Damage = intact | minor | major | destroyed
