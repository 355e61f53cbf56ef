// The addresses whose last lookup failed. Each rests before it's asked again, for longer each time.
// That goes by its own failures, however many jobs need it, and whatever becomes of their others.
import backoff
import ./addresses { Address }

const first_rest = 1s
const longest_rest = 5m

// How much of its full rest an address takes. This is drawn, since those that a rationed directory
// has refused together would otherwise all come back together, and be refused again.
pub type Percent = Int where least_percent <= it <= 100
const least_percent = 67

pub fn draw_percent() -> Percent { least_percent + Random.below(101 - least_percent) }

data Setback { failures: Size, at: MonotonicTime }

pub type Setbacks {
  latest: Map<Address, Setback> = Map(),
  pub readonly resting: Map<Address, MonotonicTime> = Map(),  // Each is with the end of its rest.
}

pub fn Setbacks.new() -> Setbacks { Setbacks {} }
pub fn Setbacks.has(self, address: Address) -> Bool { @latest.has(address) }

fn rest_after(failures: Size, percent: Percent) -> Duration {
  min(backoff.delay_after(failures, first_rest, longest_rest * 2) * percent / 100, longest_rest)
}

pub fn Setbacks.add(edit self, address: Address, now: MonotonicTime, percent: Percent) {
  claim @resting.get(address) is some(until) and until <= now + 5m
  claim every other: Address {
    other == address or @resting.get(other) == (old @resting).get(other)
  }

  failures = (@latest.get(address)?.failures else 0) + 1
  @latest[address] = Setback { failures, at: now }
  @resting[address] = now + rest_after(failures, percent)
}

// Call this once an address has been answered.
pub fn Setbacks.forget(edit self, address: Address) { _ = @latest.swap_remove(address) }

// Takes note that a job needs this address. If the job has begun since the last failure, the rests
// start again from the shortest, so that new mail doesn't wait for old mail's next try.
pub fn Setbacks.hurry(edit self, address: Address, job_began: MonotonicTime) {
  // No rest begins, ends or grows longer.
  claim every other: Address { @resting.has(other) == (old @resting).has(other) }
  claim every other, until in @resting { until <= (old @resting)[other] }

  edit setback = @latest.get(address) else return
  if job_began <= setback.at { return }
  setback.failures = 0
  if edit @resting.get(address) is some(until) { until = min(until, setback.at + first_rest) }
}

// Ends the rests that are over, and returns their addresses.
pub fn Setbacks.wake(edit self, now: MonotonicTime) -> List<Address> {
  claim every _, until in @resting { until > now }
  claim every address, until in old @resting {
    if until <= now { result.has(address) } else { @resting.get(address) == until }
  }

  var rested = List<Address>()
  for address, until in @resting {
    if until <= now { rested.push(address) }
  }

  @resting.retain((_, until) => until > now)
  rested
}

test "however they're drawn, an address's rests grow from a second to five minutes" {
  (failures, percent) = (each(1..20), each(Percent(67), 100))
  expect rest_after(1, percent) <= 1s and rest_after(10, percent) == 5m
  expect rest_after(failures + 1, percent) >= min(rest_after(failures, 100) * 4 / 3, 5m)
}

test "only a job that's newer than the last failure shortens a rest" {
  var setbacks = Setbacks.new()
  now = Clock.monotonic()
  for _ in 0..5 { setbacks.add("a@co", now, 100) }
  setbacks.hurry("a@co", now)
  expect setbacks.wake(now + 15s).is_empty()

  setbacks.hurry("a@co", now + 1ms)
  expect setbacks.wake(now + 999ms).is_empty() and setbacks.wake(now + 1s) == ["a@co"]
  setbacks.add("a@co", now + 1s, 100)
  expect setbacks.wake(now + 2s) == ["a@co"]
}
