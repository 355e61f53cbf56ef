// Asks the company's directory about addresses. It's slow, so a job never makes the call itself:
//
//   1. `gather` gives the job the answers that are cached, or else fails with `Unanswered`.
//   2. lanes.stet parks the job, and queues its questions in lookups.stet.
//   3. `Directory.serve` asks them. Each answer or failure resumes the jobs that are parked for it.
//   4. A failed address has a cooldown. When that ends, `watch_cooldowns` resumes its jobs.
part proofs/directory

import error
import json { Json }
import tasks
import web
import ./addresses { Address }
import ./expansion { Entry, Expansion, Members, Person, names_list, names_mailbox, names_person }
import ./lookups { SharedLookups }
import ./search { Answer, Search }
import ./setbacks

const lookup_timeout = 1m
const max_answer_bytes = 256 << 20  // enough for a flat list of a few million people
const max_open_questions = 128      // for the whole worker
const cooldown_poll_interval = 100ms

pub type Directory { api: web.Client }

pub fn Directory.new(site: web.Site) -> Directory {
  Directory { api: web.Client { site, timeout: lookup_timeout, retry: web.Retry {} } }
}

// A job can't go on until one of these addresses has been looked up.
pub data Unanswered { addresses: List<Address> }

// Gives a search the answers that are known, until it has them all or `is_enough` says so.
pub fn gather_until(edit search: Search, is_enough: fn(Search) -> Bool) {
  claim search.has_grown_from(old search)

  while not search.pending.is_empty() and not is_enough(search) {
    invariant search.has_grown_from(old search)

    match SharedLookups.plan(search.pending, Clock.monotonic()) {
      :use(cached) => for answer in cached { search.learn(answer) }
      :ask(addresses) => fail Unanswered { addresses }
    }

    let_others_run()
  }
}

pub fn gather(edit search: Search) {
  claim search.has_grown_from(old search)
  claim if succeeds { search.pending.is_empty() }

  gather_until(edit search, _ => false)
}

// Expands these addresses in full. The audience, which may be huge, is only built once every answer
// is in.
pub fn expand(edit search: Search, recipients: [Address]) -> Expansion {
  // It visits the recipients and all the lists inside them, and has an answer for each.
  claim if succeeds { search.is_closed(result.visited, recipients) }
  claim if succeeds {
    every address in result.visited { search.answers.has(address) }
  }

  // It visits nothing else, though the search may have the lists of other messages too.
  claim if succeeds {
    every closed: Set<Address> {
      if search.is_closed(closed, recipients) {
        every address in result.visited { closed.has(address) }
      }
    }
  }

  // Everyone who's named there gets the message. Nobody else does, and nobody at a wrong server.
  claim if succeeds {
    has_everyone(result, search) and has_nobody_else(result, search)
  }

  search.add(recipients)
  gather(edit search)
  var expansion = Expansion.new(recipients)
  while not expansion.pending.is_empty() {
    invariant is_under_way(expansion, search, recipients)
    invariant has_everyone(expansion, search) and has_nobody_else(expansion, search)

    spec round = expansion
    for address in expansion.pending.keys() {
      invariant is_under_way(expansion, search, recipients)
      invariant has_everyone(expansion, search) and has_nobody_else(expansion, search)
      invariant every other in round.pending { has_met(expansion, other) }

      expansion.visit(address, search.answers[address].value)
      let_others_run()
    }
  }

  expansion
}

spec fn has_everyone(found: Expansion, search: Search) -> Bool {
  every address, entry in search.answers {
    every person: Address {
      if found.visited.has(address) and names_person(entry.value, person) {
        found.audience.has(person)
      }
    }
  }
}

spec fn has_nobody_else(found: Expansion, search: Search) -> Bool {
  every person, server in found.audience {
    any address, entry in search.answers {
      found.visited.has(address) and names_mailbox(entry.value, person, server)
    }
  }
}

// Finds out what one address is, and leaves any lists inside it unasked.
pub fn look_up(edit search: Search, address: Address) -> Frozen<Entry> {
  search.add([address])
  gather_until(edit search, so_far => so_far.answers.has(address))
  search.answers[address]
}

fn let_others_run() {
  if not tasks.yield_now() { fail error.other("the expansion was canceled") }
}

pub type LookupResult = answered(Answer) | failed(Address, error.Error)

// Puts the jobs' questions to the directory, and reports how each ends, until this task is
// canceled.
pub fn Directory.serve(self, report: concurrent fn(LookupResult)) {
  tasks.each_index(max_open_questions, _ => {
    while lookups.wait_for_question() is some(address) { report(@answer(address)) }
  })
}

// Reports each failed address once it may be asked again, until this task is canceled.
pub fn watch_cooldowns(report: fn(Address)) {
  while lookups.wait_for_cooldown() {
    if tasks.sleep(cooldown_poll_interval) is not :woke { break }
    for address in SharedLookups.end_cooldowns(Clock.monotonic()) { report(address) }
  }
}

fn Directory.answer(self, address: Address) -> LookupResult {
  // However it ends, the question is closed, so that it can be asked again.
  claim match result {
    :answered(answer) => answer.address == address
      and any SharedLookups.remember(kept, _) returned _ { kept.address == address }
    :failed(asked, _) => asked == address and SharedLookups.postpone(address, _, _) called
  }

  entry = @request(address) catch e {
    SharedLookups.postpone(address, Clock.monotonic(), setbacks.draw_percent())
    return :failed(address, e)
  }

  answer = Answer { address, entry: Frozen.of(entry) }
  SharedLookups.remember(answer, Clock.monotonic())
  :answered(answer)
}

// An unknown address has an answer of its own. If a 404 meant that, a wrong URL would drop all
// mail.
type Listing = person | list(ListedMembers) | unknown
data ListedPerson is Json { address: Text, server: Text }

// Each entry is read by itself, since a bad one mustn't stop the mail of everyone else on its list.
data ListedMembers { people: List<json.RawJson> = [], lists: List<json.RawJson> = [] }
data Question is Json { address: Text }
Listing is Json { tag = :member("type") }

// The address goes in the body, because it may be a hidden one, and URLs get logged.
fn Directory.request(self, address: Address) -> Entry {
  body = json.encode(Question { address })
  call = web.Request {
    method: "POST",
    body: :json(body),
    effect: :reads,
    max_body: max_answer_bytes,
  }

  response = @api.request("/lookup", call)
  match response.parse_json<Listing>() {
    :person => if read_person(response.body) is some(person) { :person(person) } else { :unknown }
    :list(listed) => :list(Members {
      people: listed.people.filter_map(each => read_person(each.text())),
      lists: listed.lists.filter_map(each => checked_address(try read_entry<Text>(each.text()))),
    })
    :unknown => :unknown
  }
}

fn read_person(written: [u8]) -> Person? {
  listed = try read_entry<ListedPerson>(written)
  Person { address: try checked_address(listed.address), server: listed.server }
}

// The log names neither the entry nor its list, since either may be hidden.
fn read_entry<T: Json + Owned>(written: [u8]) -> T? {
  json.decode<T>(written) catch _ {
    Log.line("left out a damaged entry that the directory gave")
    return none
  }
}

fn checked_address(text: Str) -> Address? {
  address = addresses.parse(text)
  if address is none {
    Log.line("left out a malformed address that the directory gave")
  }

  address
}
