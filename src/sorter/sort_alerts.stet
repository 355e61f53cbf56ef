// Sorts the alert of a hold.
part of sorter

// Tells whoever the moderator's address leads to that a thread has become held.
pub fn Sorter.alert(self, alert: Alert, edit search: Search) {
  // It's never held or counted, and it goes to the moderator's people and nobody else.
  claim admission.admit never called
  claim Sorter.add_letter.calls.size <= 1
  claim before Sorter.add_letter(_, _, _, audience) {
    any directory.expand(_, recipients) returned found {
      recipients == [@config.moderator] and identical(audience, found.audience)
    }
  }

  job = alert.job()
  moderators = directory.expand(edit search, [@config.moderator])
  log_unknown(job, [@config.moderator], moderators)

  var draft = Draft.new(@spool, job)
  if moderators.audience.is_empty() {
    Log.line("job {job}: the moderator's alert for thread {alert.thread} reaches nobody")
  } else {
    reply = messages.parse(ledger.read_held(@spool, alert.thread, alert.reply)).content
    letter = letters.alert(@letterhead(job), alert.thread, reply)
    links.link_letter(@spool, letter, alert.thread)
    @add_letter(edit draft, letter, moderators.audience)
    Log.line("job {job}: alerting the moderator to thread {alert.thread}")
  }

  @dispatch(draft)
}
