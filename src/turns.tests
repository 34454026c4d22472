import random
import tasks

// One call of `in_turn`. `start` and `end` are those of its work, unless it was put off.
data Turn { member: Int, asked_at: MonotonicTime, start: MonotonicTime?, end: MonotonicTime }

fn take_turn(member: Int, work: Duration) -> Turn {
  asked_at = Clock.monotonic()
  start = (some(
    in_turn("member {member}", () => {
      began = Clock.monotonic()
      _ = tasks.sleep(work)
      began
    })
  )) catch error.Error { status: 429, .. } {
    none
  }

  Turn { member, asked_at, start, end: Clock.monotonic() }
}

test "however many ask, few previews run at once, and none is put off within 10 s" (seed: u64) {
  var rng = random.new(seed)
  members = 1 + rng.below(20)
  asked = List.filled_by(40, _ => (rng.below(members), Duration.from_ms(1 + rng.below(8_000))))
  turns = tasks.map_index(asked.size, i => take_turn(asked[i].0, asked[i].1))
  expect turns.any(turn => turn.start is not none)

  for turn in turns {
    start = turn.start else {
      expect turn.end - turn.asked_at >= 10s
      continue
    }

    running = turns.filter(it => it.start is some(began) and began <= start < it.end)
    expect running.size <= 4 and running.count(it => it.member == turn.member) == 1
  }
}
