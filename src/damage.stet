// Damage labels.

// An outline that has no label says nothing about its building, which isn't the same as `intact`.
pub type Damage = intact | minor | major | destroyed

pub spec fn disagree(a: Damage?, b: Damage?) -> Bool { a is not none and b is not none and a != b }

pub fn in_conflict(labels: [Damage?]) -> Bool {
  claim result == any a in labels {
    any b in labels { disagree(a, b) }
  }

  first = labels.find_where(label => label is not none) else return false
  labels.any(label => label is not none and label != labels[first])
}

expect in_conflict([none, some(:intact), none, some(:minor)])
expect not in_conflict([none, some(:major), some(:major)]) and not in_conflict([])
