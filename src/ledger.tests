import system { FakeDisk }

with Fs, Disk, FileInfo, FileControl = FakeDisk.new()

const policy = Policy { small_audience: 3, max_deliveries: 10, window: 1h }

fn new_spool() -> Spool {
  mail = Spool.new("mail")
  _lock = mail.take_over()
  mail
}

// Returns the thread of a message that follows these others, of which the last is its parent.
fn place(mail: Spool, id: Int, references: [Int]) -> ThreadId {
  thread_of(
    mail,
    Envelope {
      sender: "ann@co",
      named: ["all@co"],
      hidden: [],
      message_id: "{id}",
      ancestor: references.first().map(first => "{first}"),
      parent: references.last().map(last => "{last}"),
    },
    policy,
  )
}

// A message answers an earlier one, or else starts a thread. It names `depth` more above its
// parent.
data Drawn { parent: u8?, depth: u8, arrival: u8 }
type Conversation = List<Drawn> where it.size <= 12

test "in any order of arrival, a reply finds its thread once the messages above it have come" (
  conversation: Conversation,
) {
  // Each message's ancestors, from its thread's first message down to itself.
  var paths = List<List<Int>>()
  for id, drawn in conversation {
    paths.push(if drawn.parent is some(n) and id > 0 { paths[Int(n) % id] + [id] } else { [id] })
  }

  mail = new_spool()
  var placed = Map<Int, ThreadId>()
  for id in List.filled_by(paths.size, id => id).sorted_by(id => conversation[id].arrival) {
    above = paths[id][..paths[id].size - 1]
    references = above.last_items(1 + conversation[id].depth % 3)
    placed[id] = place(mail, id, references)
    if above.all(each => placed.has(each)) { expect placed[id] == fingerprint("{paths[id][0]}") }
  }

  for id, path in paths {
    expect place(mail, 100 + id, [id]) == fingerprint("{path[0]}")

    // A job that starts again stays where it was.
    expect place(mail, id, path[..path.size - 1]) == placed[id]
  }
}

test "messages that claim to answer each other in a circle still get a thread" {
  mail = new_spool()
  size = each(2, 3, 5)
  for id in 0..size { _ = place(mail, id, [(id + 1) % size]) }
  threads = List.filled_by(size, id => place(mail, 100 + id, [id]))
  expect threads.all(thread => thread == threads[0])
}
