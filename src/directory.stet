// Asks the company's directory about addresses. It's slow, so its answers are kept for a while, and
// a question that one task is asking isn't asked by another.
import error
import json { Json }
import lru { Lru }
import tasks
import web
import ./addresses { Address }
import ./expansion { Entry, Expansion, Members, Person }

const lookup_timeout = 1m
const max_answer_bytes = 256 << 20  // enough for a flat list of a few million people
const lookups_at_once = 8           // for each expansion

// A change in the directory may take this long to be noticed.
const answer_lifetime = 5m
const max_cached_addresses = 2_000_000

pub type Directory { api: web.Client }

pub fn Directory.new(site: web.Site) -> Directory {
  Directory { api: web.Client { site, timeout: lookup_timeout, retry: web.Retry {} } }
}

// Expands these addresses in full, however long that takes.
pub fn Directory.expand(self, recipients: [Address]) -> Expansion {
  var expansion = Expansion.new(recipients)
  while not expansion.pending.is_empty() {
    if @next_answers(expansion.pending) is some(answers) {
      for answer in answers { expansion.visit(answer.address, answer.entry.value) }
      _ = tasks.yield_now()
    } else {
      _ = tasks.sleep(100ms)
    }

    if tasks.is_canceled() { fail error.other("the expansion was canceled") }
  }

  expansion
}

pub type QuickExpansion = whole(Expansion) | too_large | busy

// Expands these addresses only if that's little work. It gives up at the first sign of more than
// `limit` people or lookups, and is `busy` if another task is asking for something that it needs.
pub fn Directory.expand_quickly(self, recipients: [Address], limit: Int) -> QuickExpansion {
  var expansion = Expansion.new(recipients)
  loop {
    lookups = expansion.visited.size + expansion.pending.size
    if lookups > limit or expansion.audience.size > limit { return :too_large }
    if expansion.pending.is_empty() { return :whole(expansion) }

    answers = @next_answers(expansion.pending) else return :busy
    for answer in answers {
      if answer.address_count() > limit { return :too_large }
      expansion.visit(answer.address, answer.entry.value)
    }
  }
}

// Answers for a few of these addresses, or returns none if another task is asking for one of them.
fn Directory.next_answers(self, pending: Set<Address>) -> List<Answer>? {
  match Answers.plan(pending, Clock.monotonic()) {
    :use(cached) => cached
    :ask(questions) => @ask_all(questions)
    :wait => none
  }
}

// One failure doesn't cancel the other lookups, so the next try has less to ask.
fn Directory.ask_all(self, questions: [Address]) -> List<Answer> {
  results = tasks.map(questions, address => {
    entry = @look_up(address) catch e {
      Answers.give_up(address)
      return Lookup.failed(e)
    }

    answer = Answer { address, entry: Frozen.of(entry) }
    Answers.remember(answer, Clock.monotonic())
    Lookup.answered(answer)
  })

  var answers = List<Answer>()
  for result in take results {
    match take result {
      :answered(answer) => answers.push(answer)
      :failed(e) => fail e
    }
  }

  answers
}

data Answer { address: Address, entry: Frozen<Entry> }

fn Answer.address_count(self) -> Int {
  if @entry.value is :list(members) { members.people.size + members.lists.size } else { 1 }
}

type Lookup = answered(Answer) | failed(error.Error)
type Plan = use(List<Answer>) | ask(List<Address>) | wait

pub shared port Answers = Cache { plan, remember, give_up }

pub type Cache {
  entries: Lru<Address, Frozen<Entry>> = Lru.new(max_cached_addresses, max_cached_addresses),
  being_asked: Set<Address> = Set(),
}

pub fn Cache.new() -> Cache { Cache {} }

// Cached answers come first, since they may show that a message is broad before it costs a lookup.
// The caller has to end each question that it's given with `remember` or `give_up`.
fn Cache.plan(edit self, pending: Set<Address>, now: MonotonicTime) -> Plan {
  var cached = List<Answer>(), questions = List<Address>(), must_wait = false
  for address in pending {
    if @entries.get(address, now) is some(entry) {
      cached.push(Answer { address, entry })
      if cached.size == lookups_at_once { break }
    } else if @being_asked.has(address) {
      must_wait = true
    } else if questions.size < lookups_at_once {
      questions.push(address)
    }
  }

  if not cached.is_empty() { return :use(cached) }
  if must_wait { return :wait }
  @being_asked.extend(questions)
  :ask(questions)
}

fn Cache.remember(edit self, answer: Answer, now: MonotonicTime) {
  @being_asked.swap_remove(answer.address)

  // A list that's too large to keep is asked for each time.
  _ = @entries.put(answer.address, answer.entry, answer.address_count(), now + answer_lifetime)
}

fn Cache.give_up(edit self, address: Address) { @being_asked.swap_remove(address) }

// An unknown address has an answer of its own. If a 404 meant that, a wrong URL would drop all
// mail.
type Listing = person(ListedPerson) | list(ListedMembers) | unknown
data ListedPerson { address: Text, server: Text }
data ListedMembers { people: List<ListedPerson> = [], lists: List<Text> = [] }
data Question is Json { address: Text }
Listing is Json { tag = :member("type") }

// The address goes in the body, because it may be a hidden one, and URLs get logged.
pub fn Directory.look_up(self, address: Address) -> Entry {
  body = json.encode(Question { address })
  call = web.Request {
    method: "POST",
    body: :json(body),
    effect: :reads,
    max_body: max_answer_bytes,
  }

  match @api.request("/lookup", call).parse_json<Listing>() {
    :person(listed) => if listed.checked() is some(person) { :person(person) } else { :unknown }
    :list(listed) => :list(Members {
      people: listed.people.filter_map(each => each.checked()),
      lists: listed.lists.filter_map(each => checked_address(each)),
    })
    :unknown => :unknown
  }
}

fn ListedPerson.checked(self) -> Person? {
  Person { address: try checked_address(@address), server: @server }
}

// One bad entry mustn't stop the mail of everyone else on its list.
fn checked_address(text: Str) -> Address? {
  address = addresses.parse(text)
  if address is none {
    Log.line("left out a malformed address that the directory gave")
  }

  address
}
