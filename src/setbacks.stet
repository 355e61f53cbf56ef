// The addresses whose last lookup failed. Each has a cooldown before it's asked again, which is
// longer each time. That goes by its own failures, however many jobs need it, and whatever becomes
// of their others.
import ./addresses { Address }

const first_cooldown = 1s
const longest_cooldown = 5m

// How much of its full cooldown an address takes. This is drawn, since those that a rationed
// directory has refused together would otherwise all come back together, and be refused again.
pub type Percent = Int where least_percent <= it <= 100
const least_percent = 75

pub fn draw_percent() -> Percent { least_percent + Random.below(101 - least_percent) }

data Setback { full_cooldown: Duration, at: MonotonicTime }

pub type Setbacks {
  latest: Map<Address, Setback> = Map(),
  pub readonly cooldowns: Map<Address, MonotonicTime> = Map(),  // When each one ends.
}

pub fn Setbacks.new() -> Setbacks { Setbacks {} }
pub fn Setbacks.has(self, address: Address) -> Bool { @latest.has(address) }

// A ration can refuse an address many times running. If its cooldowns doubled, that bad luck would
// cost its mail minutes.
fn next_full_cooldown(previous: Duration) -> Duration {
  max(first_cooldown, min(previous * 3 / 2, longest_cooldown * 2))
}

pub fn Setbacks.add(edit self, address: Address, now: MonotonicTime, percent: Percent) {
  claim @cooldowns.get(address) is some(until) and until <= now + 5m
  claim every other: Address {
    other == address or @cooldowns.get(other) == (old @cooldowns).get(other)
  }

  full_cooldown = next_full_cooldown(@latest.get(address)?.full_cooldown else 0s)
  @latest[address] = Setback { full_cooldown, at: now }
  @cooldowns[address] = now + min(full_cooldown * percent / 100, longest_cooldown)
}

// Call this once an address has been answered.
pub fn Setbacks.forget(edit self, address: Address) { _ = @latest.swap_remove(address) }

// Takes note that a job needs this address. If the job has begun since the last failure, its
// cooldowns start again from the shortest, so that new mail doesn't wait for old mail's next try.
pub fn Setbacks.hurry(edit self, address: Address, job_began: MonotonicTime) {
  // No cooldown begins, ends or grows longer.
  claim every other: Address { @cooldowns.has(other) == (old @cooldowns).has(other) }
  claim every other, until in @cooldowns { until <= (old @cooldowns)[other] }

  edit setback = @latest.get(address) else return
  if job_began <= setback.at { return }
  setback.full_cooldown = 0s
  if edit @cooldowns.get(address) is some(until) { until = min(until, setback.at + first_cooldown) }
}

// Ends the cooldowns that are over, and returns their addresses.
pub fn Setbacks.end_cooldowns(edit self, now: MonotonicTime) -> List<Address> {
  claim every _, until in @cooldowns { until > now }
  claim every address, until in old @cooldowns {
    if until <= now { result.has(address) } else { @cooldowns.get(address) == until }
  }

  var cooled = List<Address>()
  for address, until in @cooldowns {
    if until <= now { cooled.push(address) }
  }

  @cooldowns.retain((_, until) => until > now)
  cooled
}

test "however they're drawn, an address's cooldowns grow from a second to five minutes" {
  var setbacks = Setbacks.new(), lengths = List<Duration>()
  now = Clock.monotonic()
  percents = each([Percent(75), 100], [100, 75])
  for n in 0..20 {
    setbacks.add("a@co", now, percents[n % 2])
    lengths.push(setbacks.cooldowns["a@co"] - now)
  }

  expect lengths[0] <= 1s and lengths.is_sorted() and lengths[15] == 5m and lengths[19] == 5m
}

test "only a job that's newer than the last failure shortens a cooldown" {
  var setbacks = Setbacks.new()
  now = Clock.monotonic()
  for _ in 0..5 { setbacks.add("a@co", now, 100) }
  setbacks.hurry("a@co", now)
  expect setbacks.end_cooldowns(now + 5s).is_empty()

  setbacks.hurry("a@co", now + 1ms)
  expect setbacks.end_cooldowns(now + 999ms).is_empty()
    and setbacks.end_cooldowns(now + 1s) == ["a@co"]
  setbacks.add("a@co", now + 1s, 100)
  expect setbacks.end_cooldowns(now + 2s) == ["a@co"]
}
