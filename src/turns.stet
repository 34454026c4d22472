// A preview can take seconds, and anyone can join, so previews take turns.
import cores
import error
import server/slots

const own_wait = 10s
const shared_wait = 20s
const max_at_once = 4

// A preview that takes 30 s alone still ends in time if it waits twice, and then shares one core.
pub const time_limit = own_wait + shared_wait + 30s * max_at_once

// Each member has one place in the shared queue, so nobody can crowd out the rest by asking often.
pub fn in_turn<R>(member: Str, make: fn() -> R fails error.Error) -> R {
  at_once = min(cores.count(), max_at_once)
  made = slots.run_when_free("previews for {member}", () => 1, own_wait, () => {
    slots.run_when_free("previews", () => at_once, shared_wait, make)
      else fail error.new(429, "Other members' previews are still being made.", code: "busy")
  })

  made else fail error.new(429, "Your earlier previews are still being made.", code: "busy")
}
