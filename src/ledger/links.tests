import semaphore { Semaphore }
import system { FakeDisk }
import ../test_helpers/bare_spool {
  Conversation, arrival_order, arrive, new_spool, paths_in, place,
}
import ./ledger { LockQueue }

with Fs, Disk, FileInfo, FileControl = FakeDisk.new(), LockQueue = Semaphore.new(1)

test "in any order of arrival, a reply finds its thread once the messages above it have come" (
  conversation: Conversation,
) {
  paths = paths_in(conversation)
  mail = new_spool()
  var placed = Map<Int, ThreadId>()
  for id in arrival_order(conversation) {
    above = paths[id][..paths[id].size - 1]
    placed[id] = place(mail, id, conversation[id].references(paths[id]))
    if above.all(each => placed.has(each)) {
      expect placed[id] == fingerprints.of("{paths[id][0]}")
    }
  }

  for id, path in paths {
    expect place(mail, 100 + id, [id]) == fingerprints.of("{path[0]}")

    // A job that starts again stays where it was.
    expect place(mail, id, path[..path.size - 1]) == placed[id]
  }
}

// A reply names one of its thread's messages, between others that never came here.
data Mention { known: u8, unknown_before: Few, unknown_after: Few }
type Few = List<u8> where it.size <= 3
type Mentions = List<Mention> where it.size <= 8

fn Mention.references(self, known: [Int]) -> List<Int> {
  @unknown_before.map(n => 1000 + Int(n))
    + [known[Int(@known) % known.size]]
    + @unknown_after.map(n => 1000 + Int(n))
}

test "replies that name any of a thread's messages share its limit, whatever else they name" (
  mentions: Mentions,
) {
  mail = new_spool()
  var known: List<Int> = [0]
  expect arrive(mail, 0, [], 100) is :deliver
  for n, mention in mentions {
    // Two replies to five people each take it to its limit.
    expect (arrive(mail, known.size, mention.references(known), 5) is :deliver) == (n < 2)
    known.push(known.size)
  }
}

test "no broad reply passes a hold by naming another thread too" (
  mention: Mention,
  others: Few,
  at: u8,
) {
  mail = new_spool()
  for id in 0..3 { _ = arrive(mail, id, [], 100) }
  _ = arrive(mail, 3, [0], 100)

  var references = mention.references([0, 3])
  for other in others {
    references.insert(Int(at) % (references.size + 1), 1 + Int(other) % 2)
  }

  expect arrive(mail, 4, references, 100) is :hold_and_explain
}

type Reuses = List<(u8, u8)> where it.size <= 8

test "a reply that reuses an id joins the thread that it names, and stays there" (reuses: Reuses) {
  mail = new_spool()
  replies = reuses.map(((id, parent)) => (10 + Int(id) % 2, Int(parent) % 3))
  for (id, parent) in replies {
    expect place(mail, id, [parent]) == fingerprints.of("{parent}")
  }

  // The parents arrive late, from another thread, and then each job starts again.
  for parent in 0..3 { _ = place(mail, parent, [99]) }
  for (id, parent) in replies {
    expect place(mail, id, [parent]) == fingerprints.of("{parent}")
  }
}

// A copy is only known for one in the thread that has the first.
test "a reply that a relay brings again joins the thread that it joined before" (reuses: Reuses) {
  mail = new_spool()
  replies = reuses.map(((id, parent)) => (10 + Int(id) % 2, Int(parent) % 3))
  first = replies.map(((id, parent)) => place(mail, id, [parent], "Received: from a\n"))
  for parent in 0..3 { _ = place(mail, parent, [99]) }
  expect replies.map(((id, parent)) => place(mail, id, [parent], "Received: from b\n")) == first
}

test "messages that claim to answer each other in a circle still get a thread" {
  mail = new_spool()
  size = each(2, 3, 5)
  for id in 0..size { _ = place(mail, id, [(id + 1) % size]) }
  threads = List.filled_by(size, id => place(mail, 100 + id, [id]))
  expect threads.all(thread => thread == threads[0])
}
