// What the worker knows of each address: that it's answered, that it's being asked, or that it has
// failed. Answers are kept for a while, and jobs that need the same address share one question.
import lru { Lru }
import tasks
import ./addresses { Address }
import ./expansion { Entry }
import ./questions { Questions, Rank }
import ./search { Answer }
import ./setbacks { Percent, Setbacks }

const lookups_at_once = 8  // for each job

// A change in the directory may take this long to be noticed.
const answer_lifetime = 5m
const max_cached_addresses = 2_000_000

pub type Plan = use(List<Answer>) | ask(List<Address>)

pub shared port SharedLookups = Lookups {
  plan,
  ask,
  next_question,
  remember,
  postpone,
  has_cooldowns,
  end_cooldowns,
}

pub type Lookups {
  cache: Lru<Address, Frozen<Entry>> = Lru.new(max_cached_addresses, max_cached_addresses),
  questions: Questions = Questions.new(),
  setbacks: Setbacks = Setbacks.new(),
}

pub fn Lookups.new() -> Lookups { Lookups {} }

// Cached answers come first, and then those that are being asked for. Either may show that a reply
// is broad before it costs a lookup, so a storm asks little more than one of its replies would.
fn Lookups.plan(edit self, pending: Set<Address>, now: MonotonicTime) -> Plan {
  // A job waits only for addresses that it needs, and always for at least one.
  claim if result is :ask(addresses) {
    (pending.is_empty() or not addresses.is_empty())
      and every address in addresses { pending.has(address) }
  }

  claim if result is :use(answers) {
    not answers.is_empty() and every answer in answers { pending.has(answer.address) }
  }

  var cached = List<Answer>(), joined = List<Address>(), fresh = List<Address>()
  for address in pending {
    if @cache.get(address, now) is some(entry) {
      cached.push(Answer { address, entry })
    } else if @questions.has(address) {
      joined.push(address)
    } else if fresh.size < lookups_at_once {
      fresh.push(address)
    }

    if cached.size == lookups_at_once { break }
    if not joined.is_empty() and joined.size + fresh.size >= lookups_at_once { break }
  }

  if not cached.is_empty() { return :use(cached) }
  if joined.is_empty() { return :ask(fresh) }

  // An address is only asked again for a job that's waiting for it when its cooldown ends.
  :ask(joined + fresh.filter(address => @setbacks.has(address)))
}

fn Lookups.ask(edit self, addresses: [Address], rank: Rank, job_began: MonotonicTime) {
  claim every address in addresses { @questions.has(address) or @setbacks.cooldowns.has(address) }
  claim every address in old @questions.waiting { @questions.waiting.has(address) }

  for address in addresses {
    @setbacks.hurry(address, job_began)
    if @setbacks.cooldowns.has(address) { continue }
    if @questions.add(address, rank) { question_added.wake_one() }
  }
}

// The caller has to end the question with `remember` or `postpone`.
fn Lookups.next_question(edit self) -> Address? { @questions.start() }

fn Lookups.remember(edit self, answer: Answer, now: MonotonicTime) {
  claim not @questions.open.has(answer.address)

  @questions.finish(answer.address)
  @setbacks.forget(answer.address)

  // A list that's too large to keep is asked for each time.
  _ = @cache.put(answer.address, answer.entry, answer.address_count(), now + answer_lifetime)
}

fn Lookups.postpone(edit self, address: Address, now: MonotonicTime, percent: Percent) {
  claim not @questions.open.has(address)

  @questions.finish(address)
  @setbacks.add(address, now, percent)
  cooldown_began.wake_all()
}

fn Lookups.has_cooldowns(self) -> Bool { not @setbacks.cooldowns.is_empty() }

fn Lookups.end_cooldowns(edit self, now: MonotonicTime) -> List<Address> {
  @setbacks.end_cooldowns(now)
}

const question_added = tasks.Notify.new()
const cooldown_began = tasks.Notify.new()

// Opens the next question, as `next_question` does. Returns none if this task is canceled first.
pub fn wait_for_question() -> Address? {
  :ok(address) = question_added.wait_for_item(() => SharedLookups.next_question()) else return none
  address
}

// Waits until some address has a cooldown. Returns false if this task is canceled first.
pub fn wait_for_cooldown() -> Bool {
  cooldown_began.wait_until(() => SharedLookups.has_cooldowns())
}
