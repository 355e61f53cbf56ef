// A directory and two mailbox servers that keep every letter whole, for tests of who gets what, and
// of what it says. There are nine people, and the config's limits are tiny. To test how long mail
// waits, or a large company, use faulty_company.tests.
import json { Json }
import server/scenarios { FakeResponse, PeerRequest, Peers, becomes_true, peer_address }

with scenarios, Peers = RecordingCompany {}

pub data Letter { to: Text, text: Text }
data Posted is Json { recipients: List<Text>, message: List<u8> }

pub shared type RecordingCompany {
  pub lists: Map<Text, List<Text>> = Map.of_pairs([
    ("all@co", ["sales@co", "eng@co", "ann@co"]),
    ("sales@co", ["ann@co", "bo@co", "cy@co", "all@co"]),
    ("eng@co", ["cy@co", "di@co", "ed@co", "flo@co", "eng@co"]),
    ("legal@co", ["flo@co", "gus@co", "hal@co", "ivy@co"]),
  ]),
  pub answers: Map<Text, Text> = Map(),  // The directory gives these just as they're written.
  pub slow_address: Text = "",
  // If this is set, every call gets this status, and an error that quotes the request.
  pub complaint: Int? = none,
  pub lookups: List<Text> = [],
  pub letters: List<Letter> = [],
  pub batches: Map<Text, Text> = Map(),
}

const people: List<Text> = ["ann", "bo", "cy", "di", "ed", "flo", "gus", "hal", "ivy"]

fn server_of(address: Str) -> Text {
  if address < "d" { "east" } else { "west" }
}

fn person(address: Str) -> Text {
  `"address":"` + address + `","server":"` + server_of(address) + `"`
}

fn RecordingCompany.listing(self, address: Str) -> Text {
  if @answers.get(address) is some(answer) { return answer }
  if address == "boss@co" { return "\{\"type\":\"person\",{person("ann@co")}\}" }
  if people.has(address.trim_suffix("@co")) { return "\{\"type\":\"person\",{person(address)}\}" }
  members = @lists.get(address) else return `{"type":"unknown"}`
  nested = json.encode(members.filter(member => @lists.has(member)))
  listed = members.filter(member => not @lists.has(member)).map(member => "\{{person(member)}\}")
  "\{\"type\":\"list\",\"lists\":{nested},\"people\":[{listed.join(",")}]\}"
}

pub RecordingCompany is Peers {
  fn respond(edit self, request: PeerRequest) -> FakeResponse {
    if @complaint is some(status) {
      quoted = json.encode("can't handle {request.body}")
      about = json.encode(request.body.split('"').first_where(piece => piece.has('@')) else "")
      return FakeResponse {
        status,
        body: "\{\"type\":{about},\"error\":{quoted},\"message\":{quoted}\}",
      }
    }

    if request.peer == "directory" {
      expect request.route == ["POST", "lookup"]
      address = request.text_at("address")
      @lookups.push(address)
      delay_ms = if address == @slow_address { 30_000 } else { 100 }
      return FakeResponse { body: @listing(address), delay_ms }
    }

    expect request.route == ["POST", "deliveries"]
    key = request.header("idempotency-key") else panic("a batch has no key")
    if @batches.put(key, request.body) is some(earlier) {
      expect earlier == request.body  // A key is never used for something else.
      return FakeResponse {}
    }

    posted = json.try_decode<Posted>(request.body) else panic("a batch is malformed")
    text = posted.message.utf8_lossy()
    expect 1 <= posted.recipients.size <= 2 and not text.contains("Bcc")
    for to in posted.recipients {
      expect server_of(to) == request.peer
      expect not @letters.has(Letter { to, text })  // Nobody gets a second copy.
      @letters.push(Letter { to, text })
    }

    FakeResponse {}
  }
}

// Returns the names of the people who got this text, once for each letter that has it.
pub fn readers_in(letters: [Letter], text: Str) -> Text {
  found = letters.filter(letter => letter.text.contains(text))
  found.map(letter => copy letter.to.trim_suffix("@co")).sorted().join(" ")
}

pub fn readers_of(text: Str) -> Text { readers_in(Peers.letters, text) }

// Returns the readers of the message that was posted with this id.
pub fn readers(id: Str) -> Text { readers_of("[{id}]") }

pub fn arrives(id: Str, names: Str) -> Bool { becomes_true(5s, () => readers(id) == names) }

// Returns the people who got an explanation, for a reply whose subject begins like this.
pub fn told(subject: Str = "") -> Text { readers_of("Subject: Held for a moderator: {subject}") }

pub const max_combined_bytes = 1000

pub fn config(max_deliveries: Int = 10) -> Text {
  """
    \{"directory": "{peer_address("directory")}", "batch_size": 2, "small_audience": 3,
    "max_deliveries": {max_deliveries}, "max_combined_bytes": {max_combined_bytes},
    "moderator": "postmaster@co",
    "servers": \{"east": "{peer_address("east")}", "west": "{peer_address("west")}"\}\}
    """
}
