// A directory and a mailbox server that can be slow, fail or refuse people, for tests of how long
// mail waits and whether it arrives. They keep only who has had each message. To read the letters,
// use recording_company.tests.
//
// There are 4,000 people, and the config has the default limits. Team N is tN@co, and has the
// hundred people from pN00@co on. all@co has the first 40 teams.
import json { Json }
import random
import server/scenarios { FakeResponse, PeerRequest, Peers, becomes_true, peer_address }
import ./machine { brake, post, thread_of, with_worker }

with scenarios, Peers = FaultyCompany {}

// What can be wrong with the directory's answer for one address. It's 503 if it's failing, which is
// tried four times in a row, and 500 if it's broken, which isn't.
pub type Trouble = slow(Duration) | failing | broken | silent

// The troubles that a generated test draws from.
pub type Ailment = slow | failing | silent

pub table Ailment.trouble(self) -> Trouble {
  :slow    => :slow(20s)
  :failing => :failing
  :silent  => :silent
}

// The directory answers this many lookups in any such time, and the rest with 429.
pub data Ration { lookups: Size, time: Duration }

pub data Lookup { address: Text, at: Moment, ended: Moment }
data Posted is Json { recipients: List<Text>, message: List<u8> }
data Listed { address: Text, server: Text }
type Listing = person(Listed) | list(Members) | unknown
data Members { people: List<Listed>, lists: List<Text> }
Listing is Json { tag = :member("type") }

pub shared type FaultyCompany {
  pub lists: Map<Text, List<Text>> = Map.of_pairs([("all@co", teams(0, 40))]),
  pub troubles: Map<Text, Trouble> = Map(),
  pub lookup_time: Duration = 0s,        // for an address that has no trouble
  pub error_rate: F64 = 0.0,             // The share of all lookups that get a 500, at random.
  pub mishaps: Map<Text, Size> = Map(),  // How many more lookups of each address get a 500.
  pub luck: random.Rng = random.new(2),
  pub ration: Ration? = none,
  pub answered: List<Moment> = [],
  pub lookups: List<Lookup> = [],
  // Who has had each message, by its id. An explanation's id is "held " and then its reply's.
  pub readers: Map<Text, Set<Text>> = Map(),
  pub keys: Set<Text> = Set(),  // Those of the batches that it has accepted.
  pub closed: Set<Text> = Set(),  // It answers 422 to a batch that has any of these people.
  pub relents: Bool = false,  // Whether a key that it has refused is accepted if it comes again.
  pub jammed: Set<Text> = Set(),  // Otherwise it answers 503 to one that has any of these.
  pub refused_alone: Set<Text> = Set(),
  pub bodies: Map<Text, Text> = Map(),  // Each request for a delivery, by its key.
  pub delivery_time: Duration = 0s,
  pub accepted_at: List<Moment> = [],
  pub requests: Int = 0,  // for deliveries
}

pub fn teams(first: Int, count: Size) -> List<Text> {
  List.filled_by(count, n => "t{first + n}@co")
}

pub fn people(first: Int, count: Size) -> List<Text> {
  List.filled_by(count, n => "p{first + n}@co")
}

fn number(address: Str, prefix: Str) -> Int? {
  (try address.strip_prefix(prefix)).trim_suffix("@co").to_int()
}

fn listed(address: Str) -> Listed { Listed { address, server: "east" } }

// aN@co is another address of pN@co.
fn FaultyCompany.listing(self, address: Str) -> Listing {
  if @lists.get(address) is some(members) {
    named = members.filter(member => number(member, "p") is not none)
    nested = members.filter(member => number(member, "p") is none)
    return :list(Members { people: named.map(member => listed(member)), lists: nested })
  }

  if (number(address, "p") else number(address, "a")) is some(n) {
    return :person(listed("p{n}@co"))
  }

  team = number(address, "t") else return :unknown
  :list(Members { people: people(team * 100, 100).map(member => listed(member)), lists: [] })
}

fn FaultyCompany.has_mishap(edit self, address: Str) -> Bool {
  edit left = @mishaps.get(address) else return false
  if left == 0 { return false }
  left -= 1
  true
}

fn FaultyCompany.is_over_ration(self, now: Moment) -> Bool {
  ration = @ration else return false
  @answered.last_items(ration.lookups).count(at => now - at < ration.time) == ration.lookups
}

pub FaultyCompany is Peers {
  fn respond(edit self, request: PeerRequest) -> FakeResponse {
    if request.peer == "directory" {
      address = request.text_at("address")
      trouble = copy @troubles.get(address)
      delay = match trouble {
        some(:slow(time)) => time
        some(:silent) => 1h
        some(:failing | :broken) => 0s
        none => @lookup_time
      }

      // The worker hangs up after a minute.
      @lookups.push(Lookup { address, at: request.at, ended: request.at + min(delay, 59s) })
      if trouble is some(:failing) { return FakeResponse { status: 503 } }
      if trouble is some(:broken) or @has_mishap(address) or @luck.chance(@error_rate) {
        return FakeResponse { status: 500 }
      }

      if @is_over_ration(request.at) { return FakeResponse { status: 429 } }
      @answered.push(request.at)
      return FakeResponse { body: json.encode(@listing(address)), delay_ms: delay.ms() }
    }

    key = request.header("idempotency-key") else panic("a batch has no key")
    @requests += 1
    is_excused = @relents and @bodies.has(key)
    if @bodies.put(key, request.body) is some(earlier) {
      expect earlier == request.body  // A key is never used for something else.
    }

    if @keys.has(key) { return FakeResponse {} }
    posted = json.try_decode<Posted>(request.body) else panic("a batch is malformed")
    if not is_excused and posted.recipients.any(to => @closed.has(to)) {
      if posted.recipients is [only] { @refused_alone.add(only) }
      return FakeResponse { status: 422 }
    }

    if posted.recipients.any(to => @jammed.has(to)) { return FakeResponse { status: 503 } }

    @keys.add(key)
    @accepted_at.push(request.at)
    for id in ids_in(posted.message.utf8_lossy()) {
      edit readers = @readers.get_or_insert(id, Set())
      for to in posted.recipients { expect readers.add(to) }  // Nobody gets a second copy.
    }

    FakeResponse { delay_ms: @delivery_time.ms() }
  }
}

fn ids_in(letter: Str) -> List<Text> {
  if letter.cut_text("In-Reply-To: <") is (_, some(rest)) { return ["held {rest.cut('@').0}"] }
  letter.split('[').list()[1..].map(piece => copy piece.cut(']').0)
}

// `more` has any other settings, each followed by a comma.
pub fn config(more: Str = "") -> Text {
  """
    \{"directory": "{peer_address("directory")}", "moderator": "postmaster@co",
    {more} "servers": \{"east": "{peer_address("east")}"\}\}
    """
}

// Runs a scene in which all@co has 100 people, and every reply to more than three is held.
pub fn with_holds(scene: fn()) {
  with_worker(config(`"max_deliveries": 0, "small_audience": 3,`), () => {
    Peers.lists["all@co"] = people(0, 100)
    scene()
  })
}

pub fn trouble(addresses: [Text], kind: Trouble) {
  for address in addresses { Peers.troubles[address] = kind }
}

pub fn send(id: Str, to: [Text]) { post(id, "p1", "To: {to.join(", ")}") }

pub fn reply(id: Str, thread: Str, to: [Text], from: Str = "p1") {
  post(id, from, "To: {to.join(", ")}\nReferences: <{thread}@co>")
}

// Releases every waiting reply in the thread that begins with this message.
pub fn release_all(first: Str, options: Str = "") {
  expect brake("release {thread_of(first)} --all {options}").exit_code == 0
}

pub fn reach(id: Str) -> Int { Peers.readers.get(id)?.size else 0 }

pub fn arrives_at_once(id: Str, count: Int) -> Bool { becomes_true(2s, () => reach(id) == count) }

// Whether the messages from `{prefix}0` on have each reached this many people.
pub fn have_reached(prefix: Str, messages: Size, count: Int) -> Bool {
  for n in reverse 0..messages {
    if reach("{prefix}{n}") != count { return false }
  }

  true
}

// Returns the reach of each message from r0 on.
pub fn reaches(count: Size) -> List<Int> { List.filled_by(count, n => reach("r{n}")) }

pub fn most_open_at_once() -> Int? {
  lookups = Peers.lookups
  lookups.map(one => lookups.count(other => other.at <= one.at < other.ended)).max()
}
