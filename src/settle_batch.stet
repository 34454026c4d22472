// Settles all of a batch's groups, by the settlements that a validator sent.
import error
import ./groups { Group }
import ./settle { can_be_written, Outcome, Refusal, Settlement }

pub data GroupRefusal { group: Int, refusal: Refusal }

pub fn settle_all(found: [Group], settlements: [Settlement]) -> List<Outcome> {
  claim if succeeds {
    result.size == found.size and every i, group in found {
      settle.settle(group, settlement_for(settlements, i)) == result[i]
    }
  }

  claim if succeeds {
    result.size == found.size and every i, group in found { can_be_written(group, result[i]) }
  }

  var outcomes = List<Outcome>()
  for i, settlement in settlements_by_group(settlements, found.size) {
    invariant outcomes.size == i
    invariant every k, it in outcomes {
      settle.settle(found[k], settlement_for(settlements, k)) == it
    }

    invariant every k, it in outcomes { can_be_written(found[k], it) }

    outcome = settle.settle(found[i], settlement) catch refusal {
      fail GroupRefusal { group: i, refusal }
    }

    outcomes.push(outcome)
  }

  outcomes
}

// The settlement that the validator sent for this group, if any.
spec fn settlement_for(settlements: [Settlement], group: Int) -> Settlement? {
  last = try settlements.last()
  if last.group == group {
    last
  } else {
    settlement_for(settlements[..settlements.size - 1], group)
  }
}

fn settlements_by_group(settlements: [Settlement], group_count: Size) -> List<Settlement?> {
  claim if succeeds {
    result.size == group_count and every i, it in result { it == settlement_for(settlements, i) }
  }

  var by_group = List<Settlement?>.filled(group_count, none)
  for settlement in settlements {
    number = settlement.group
    if number >= group_count {
      fail error.new(422, "The preview has no group {number}.", code: "no_such_group")
    }

    if by_group[number] is not none {
      fail error.new(422, "Group {number} has two settlements.", code: "settled_twice")
    }

    by_group[number] = settlement
  }

  by_group
}
