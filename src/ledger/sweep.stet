// Removes what's settled and old, so that the spool doesn't grow forever.
import file_changes
import io
import tasks
import ../spool { Place, Spool, ThreadId }
import ./ledger
import ./links

pub fn remove_older_than(mail: Spool, cutoff: Moment) {
  for id in mail.ids(:threads) {
    ledger.with_lock(mail, () => sweep_thread(mail, id, cutoff))
    if not tasks.yield_now() { return }
  }

  for name in mail.ids(:links) {
    sweep_link(mail, name, cutoff)
    if not tasks.yield_now() { return }
  }

  for place in [Place.threads, :links, :releases, :alerts, :rejected, :refused] {
    _ = file_changes.remove_temps(mail.folder(place))
  }
}

// A link lasts as long as any thread that it leads to, or a reply that names only its parent could
// pass an old hold.
fn sweep_link(mail: Spool, name: ThreadId, cutoff: Moment) {
  file = links.link_file(mail, name)
  link = io.stat(file) else return
  if link.modified.moment() >= cutoff { return }
  if links.trail_from(mail, name).any(id => ledger.has_thread(mail, id)) { return }
  io.remove(file, durable: false)
}

fn sweep_thread(mail: Spool, id: ThreadId, cutoff: Moment) {
  var thread = ledger.load(mail, id)
  if thread.records.all(record => record.post.at >= cutoff) { return }

  var unfinished = Set.of(mail.ids(:releases).map(job => spool.original_job_id(job)))
  unsent_alerts = Set.of(mail.ids(:alerts))
  for record in thread.records {
    job = record.post.job
    if mail.has_job(job) or unsent_alerts.has(spool.alert_job_id(job)) { unfinished.add(job) }
  }

  before = thread.records.map(record => record.post.job)
  thread.forget(cutoff, unfinished)
  if thread.records.is_empty() {
    io.remove_tree(ledger.held_folder(mail, id))
    return io.remove(ledger.thread_file(mail, id), durable: false)
  }

  kept = Set.of(thread.records.map(record => record.post.job))
  for job in before.filter(each => not kept.has(each)) {
    io.remove(ledger.held_file(mail, id, job))
  }

  if kept.size < before.size { ledger.save(mail, id, thread) }
}
