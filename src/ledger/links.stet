// Finds the thread that a message belongs to. Some mail programs name only the message that's being
// answered, so each reply leaves a link from its id to its thread.
import io
import ../fingerprints
import ../messages { Content, Envelope }
import ../spool { Spool, ThreadId }
import ../threads { Policy }
import ./earlier_spools
import ./ledger

// Returns the thread that a message belongs to, which is named after its first message.
pub fn thread_of(mail: Spool, raw: [u8], envelope: Envelope, policy: Policy) -> ThreadId {
  own_name = fingerprints.of(envelope.message_id)
  if not envelope.is_reply() { return own_name }

  // A job that starts again, or a second copy, has to find the same thread, even if more is known
  // by now.
  spare_name = fingerprints.of_message(raw)
  if read_link(mail, spare_name) is some(known) { return known }
  if earlier_spools.linked_thread(mail, raw, spare_name) is some(known) { return known }

  above = threads_above(mail, envelope.follows)
  linked = read_link(mail, own_name)
  if linked is some(known) and above.has(known) { return known }

  // Any other link was left by a reply in another thread, which had the same id.
  thread = choose_thread(mail, above, policy)
  io.save(link_file(mail, if linked is none { own_name } else { spare_name }), thread)
  thread
}

// Returns the threads that a reply to these messages could join, topmost first. Those of messages
// that nothing is known of come last, so that they don't draw a reply away from its thread.
fn threads_above(mail: Spool, message_ids: [Text]) -> List<ThreadId> {
  var known = Set<ThreadId>(), unknown = List<ThreadId>()
  for message_id in message_ids {
    trail = trail_from(mail, fingerprints.of(message_id))
    if trail is [only] and not ledger.has_thread(mail, only) {
      unknown.push(only)
    } else {
      known.extend(trail.reversed())
    }
  }

  known.extend(unknown)
  known.keys()
}

// Returns this name, and then each thread that the links from it lead to.
// There's more than one link if a reply arrived before its parent, and they may go in a circle.
internal fn trail_from(mail: Spool, name: ThreadId) -> List<ThreadId> {
  var trail = Set<ThreadId>(), next = name
  while trail.add(next) { next = read_link(mail, next) else break }
  trail.keys()
}

// A reply joins the topmost thread above it. But replies that arrived before their parent have made
// a thread of their own, and if only that has run away, the parent's arrival mustn't let it loose.
fn choose_thread(mail: Spool, above: [ThreadId], policy: Policy) -> ThreadId {
  now = Clock.now()
  top = above[0]
  runaway =
    above[1..].first_where(id => ledger.load(mail, id).is_braking(now, policy)) else return top
  if ledger.load(mail, top).is_braking(now, policy) { top } else { runaway }
}

// Puts one of the worker's own letters in a thread, so that a reply to it is too.
pub fn link_letter(mail: Spool, letter: Content, thread: ThreadId) {
  if letter.message_id() is some(id) { link_id(mail, id, thread) }
}

pub fn link_id(mail: Spool, message_id: Str, thread: ThreadId) {
  io.save(link_file(mail, fingerprints.of(message_id)), thread)
}

// A link is named by the fingerprint of its message's id, as a thread is, or of the message
// itself if that name is taken.
internal fn read_link(mail: Spool, name: Str) -> ThreadId? {
  file = link_file(mail, name)
  text = io.read_text(file) catch io.Error { reason: :missing, .. } { return none }
  ThreadId.of(text) else fail io.error(file, :invalid)
}

internal fn link_file(mail: Spool, name: Str) -> Path { "{mail.folder(:links)}/{name}" }
