// The addresses whose last lookup failed. Each rests before it's asked again, for longer each time.
// That goes by its own failures, however many jobs need it, and whatever becomes of their others.
import ./addresses { Address }

const first_rest = 1s
const longest_rest = 5m

// How much of its full rest an address takes. This is drawn, since those that a rationed directory
// has refused together would otherwise all come back together, and be refused again.
pub type Percent = Int where least_percent <= it <= 100
const least_percent = 75

pub fn draw_percent() -> Percent { least_percent + Random.below(101 - least_percent) }

data Setback { full_rest: Duration, at: MonotonicTime }

pub type Setbacks {
  latest: Map<Address, Setback> = Map(),
  pub readonly resting: Map<Address, MonotonicTime> = Map(),  // Each is with the end of its rest.
}

pub fn Setbacks.new() -> Setbacks { Setbacks {} }
pub fn Setbacks.has(self, address: Address) -> Bool { @latest.has(address) }

// A ration can refuse an address many times running. If its rests doubled, that bad luck would cost
// its mail minutes.
fn next_full_rest(previous: Duration) -> Duration {
  max(first_rest, min(previous * 3 / 2, longest_rest * 2))
}

pub fn Setbacks.add(edit self, address: Address, now: MonotonicTime, percent: Percent) {
  claim @resting.get(address) is some(until) and until <= now + 5m
  claim every other: Address {
    other == address or @resting.get(other) == (old @resting).get(other)
  }

  full_rest = next_full_rest(@latest.get(address)?.full_rest else 0s)
  @latest[address] = Setback { full_rest, at: now }
  @resting[address] = now + min(full_rest * percent / 100, longest_rest)
}

// Call this once an address has been answered.
pub fn Setbacks.forget(edit self, address: Address) { _ = @latest.swap_remove(address) }

// Takes note that a job needs this address. If the job has begun since the last failure, the rests
// start again from the shortest, so that new mail doesn't wait for old mail's next try.
pub fn Setbacks.hurry(edit self, address: Address, job_began: MonotonicTime) {
  // No rest begins, ends or grows longer.
  claim every other: Address { @resting.has(other) == (old @resting).has(other) }
  claim every other, until in @resting { until <= (old @resting)[other] }

  edit setback = @latest.get(address) else return
  if job_began <= setback.at { return }
  setback.full_rest = 0s
  if edit @resting.get(address) is some(until) { until = min(until, setback.at + first_rest) }
}

// Ends the rests that are over, and returns their addresses.
pub fn Setbacks.wake(edit self, now: MonotonicTime) -> List<Address> {
  claim every _, until in @resting { until > now }
  claim every address, until in old @resting {
    if until <= now { result.has(address) } else { @resting.get(address) == until }
  }

  var rested = List<Address>()
  for address, until in @resting {
    if until <= now { rested.push(address) }
  }

  @resting.retain((_, until) => until > now)
  rested
}

test "however they're drawn, an address's rests grow from a second to five minutes" {
  var setbacks = Setbacks.new(), rests = List<Duration>()
  now = Clock.monotonic()
  percents = each([Percent(75), 100], [100, 75])
  for n in 0..20 {
    setbacks.add("a@co", now, percents[n % 2])
    rests.push(setbacks.resting["a@co"] - now)
  }

  expect rests[0] <= 1s and rests.is_sorted() and rests[15] == 5m and rests[19] == 5m
}

test "only a job that's newer than the last failure shortens a rest" {
  var setbacks = Setbacks.new()
  now = Clock.monotonic()
  for _ in 0..5 { setbacks.add("a@co", now, 100) }
  setbacks.hurry("a@co", now)
  expect setbacks.wake(now + 5s).is_empty()

  setbacks.hurry("a@co", now + 1ms)
  expect setbacks.wake(now + 999ms).is_empty() and setbacks.wake(now + 1s) == ["a@co"]
  setbacks.add("a@co", now + 1s, 100)
  expect setbacks.wake(now + 2s) == ["a@co"]
}
