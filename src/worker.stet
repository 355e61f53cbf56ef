// The running worker: one task that watches for new jobs, one that tidies up, a few for each
// lane, and one for each question that the directory may be asked at once.
//
// Trouble with another server is retried. Trouble with the spool stops the worker, which is always
// safe, and the next one carries on from what's there.
import error
import io
import tasks
import web
import ./addresses { Address }
import ./config { Config, Sites }
import ./courier
import ./directory { Directory, LookupResult, Unanswered }
import ./lanes { Arrival, Findings, Lane, Lanes, Outcome, SharedLanes, Task }
import ./ledger/alerts
import ./ledger/earlier_spools
import ./ledger/links
import ./ledger/releases
import ./ledger/sweep
import ./lookups { Lookups, SharedLookups }
import ./messages
import ./outbox { MailKind }
import ./sorter { Sorter }
import ./spool { JobId, Spool }
import ./threads { Policy }

const poll_interval = 200ms
const first_sweep_delay = 10m
const sweep_interval = 24h
const retention = 24h * 7

type Worker { sorter: Sorter, servers: Map<Text, web.Site> }

pub fn run(mail: Spool, settings: Config, sites: Sites) {
  // No release is taken up while a draft of one of its parts may be left.
  claim before watch(_, _) { releases.recover returned _ }

  // Removing a part would make any draft of its parcel look finished, so those go first.
  claim before releases.recover(_) { outbox.recover returned _ }

  var all_lanes: List<Lane> = [:triage, :expansion]
  for name, _ in sites.servers {
    for kind in MailKind.all { all_lanes.push(:mail(name, kind)) }
  }

  company = Directory.new(sites.directory)
  worker = Worker { sorter: Sorter { spool: mail, config: settings }, servers: sites.servers }
  seats = all_lanes.flat_map(lane => List.filled(lanes.workers_for(lane), lane))
  _lock = mail.take_over() catch io.Error { reason: :busy, .. } {
    fail error.other("another worker is using this spool")
  }

  with SharedLanes = Lanes.new(), SharedLookups = Lookups.new() {
    unsent = earlier_spools.mark_hold_batches(mail, outbox.recover(mail))
    for delivery in unsent { worker.sorter.send(delivery) }
    releases.recover(mail)
    for alert in alerts.recover(mail) { SharedLanes.add(:alert(alert)) }
    for job in mail.ids(:queue) { start_job(mail, job, settings.policy()) }
    _ = tasks.all(
      () => watch(mail, settings.policy()),
      () => sweep_regularly(mail),
      () => company.serve(ended => pass_on(ended)),
      () => directory.watch_cooldowns(address => allow_retry(address)),
      () => tasks.each_index(
        seats.size,
        at => lanes.serve(seats[at], (task, edit findings) => worker.perform(task, edit findings)),
      ),
    )
  }
}

fn watch(mail: Spool, policy: Policy) {
  var started_releases = Set<JobId>()
  loop {
    waiting = releases.to_send(mail)
    for job in waiting.difference(started_releases) {
      SharedLanes.add(:release(job, releases.read_job(mail, job)))
    }

    started_releases = waiting
    for name in mail.arrivals() {
      job = spool.new_job_id(Clock.now())
      if not mail.accept(name, job) { continue }
      Log.line("job {job}: arrived as {name}")
      start_job(mail, job, policy)
      SharedLanes.wake(Clock.monotonic())
      if not tasks.yield_now() { return }
    }

    SharedLanes.wake(Clock.monotonic())
    if tasks.sleep(poll_interval) is not :woke { return }
  }
}

fn sweep_regularly(mail: Spool) {
  var delay = first_sweep_delay
  while tasks.sleep(delay) is :woke {
    sweep.remove_older_than(mail, Clock.now() - retention)
    delay = sweep_interval
  }
}

fn start_job(mail: Spool, job: JobId, policy: Policy) {
  raw = mail.read_message(job) catch io.Error { reason: :denied, .. } {
    return reject(mail, job, "the worker may not read it")
  }

  message = messages.parse(raw) catch problem { return reject(mail, job, problem.message) }
  thread = links.thread_of(mail, raw, message.envelope, policy)
  SharedLanes.add(:triage(Arrival {
    job,
    thread,
    envelope: message.envelope,
    began: Clock.monotonic(),
  }))
}

fn reject(mail: Spool, job: JobId, reason: LogLine) {
  mail.reject_message(job)
  Log.line("job {job}: rejected, because {reason}")
}

fn Worker.perform(self, task: Task, edit findings: Findings) -> Outcome {
  // A lane has few workers, so none may wait for the directory. A courier's lane is for one server.
  claim never uses web.Http except [courier.deliver]

  {
    match task {
      :triage(arrival) => @sorter.triage(arrival, edit findings)
      :expand(arrival) => @sorter.expand(arrival, edit findings)
      :release(job, release) => @sorter.release(job, release, edit findings)
      :alert(alert) => @sorter.alert(alert, edit findings.search)
      :deliver(delivery) => {
        return courier.deliver(@sorter.spool, delivery, @servers[delivery.server])
      }
    }
  } catch Unanswered { addresses } {
    return :needs(addresses)
  }

  :done
}

// Tells the jobs that are parked for a lookup how it has ended.
fn pass_on(ended: LookupResult) {
  claim match ended {
    :answered(answer) => SharedLanes.resume(answer.address, some(answer)) called
    :failed(address, _) => SharedLanes.resume(address, none) called
  }

  match ended {
    :answered(answer) => SharedLanes.resume(answer.address, answer)
    :failed(address, cause) => {
      // A whole storm may be waiting for the address, so the log names only its oldest job.
      oldest = SharedLanes.oldest_parked_for(address)
      SharedLanes.resume(address, none)
      if oldest is some(job) { Log.line("job {job}: will try the directory again: {cause}") }
    }
  }
}

// Lets the jobs that are parked for an address ask for it again.
fn allow_retry(address: Address) {
  claim SharedLanes.resume(address, none) called

  SharedLanes.resume(address, none)
}
