// The work that's waiting. Each lane has workers of its own, so one that's stuck or swamped holds
// up no other. None of this is saved, since it's rebuilt from the spool at each start.
//
// A task that needs the directory is parked. It gives up its worker and its place in line, and
// joins the back of that line once it can go on. A batch that has failed rests for a while instead.
import backoff
import tasks
import ./addresses { Address }
import ./ledger/alerts { Alert }
import ./ledger/releases { Release }
import ./lookups { SharedLookups }
import ./messages { Envelope }
import ./outbox { Delivery, MailKind }
import ./parking { Parking }
import ./questions { Rank }
import ./rota { Rota, Turn }
import ./search { Answer, Search }
import ./spool { JobId, ThreadId }

pub type Lane =
  | triage                              // sorts small messages, and passes the rest on
  | expansion                           // sorts broad messages, releases and alerts
  | mail(server: Text, kind: MailKind)  // delivers one kind of mail to one server

pub table workers_for(lane: Lane) -> Int {
  :triage     => 8
  :expansion  => 4
  :mail(_, _) => 4
}

pub data Arrival { job: JobId, thread: ThreadId, envelope: Envelope, began: MonotonicTime }

pub type Task =
  | triage(Arrival)
  | expand(Arrival)
  | release(JobId, Release)
  | alert(Alert)
  | deliver(Delivery)

// What a task has found out so far, about its recipients and its sender. It's kept while the task
// is parked. A whole storm may be parked at once, so nothing here may grow with an audience.
pub data Findings { search: Search = Search.new(), sender: Search = Search.new() }

// A task only gets another turn with its findings after it was parked, and by then its search has
// met some address.
pub fn Findings.is_first_turn(self) -> Bool { @search.size() == 0 }

data Work { task: Task, began: MonotonicTime, findings: Findings = Findings {} }

pub type Outcome =
  | done
  | needs(List<Address>)  // It can go on once one of these has been looked up.
  | failed                // A mailbox server let it down.

// A job that's older than this is late. So those that a slow list has kept can't all go ahead of
// new mail once it answers.
const prompt_time = 2s
const first_retry_delay = 1s
const longest_retry_delay = 5m

// Returns a task's lane, and the line that it joins there.
fn Task.place(self) -> (Lane, Text) {
  // Only a broad reply or a release can be in line behind another job, or a batch behind those of
  // the same release.
  claim result.1 == @job()
    or self is :release(_, _)
    or (self is :expand(arrival) and arrival.envelope.is_reply())
    or (self is :deliver(_) and result.1 == spool.original_job_id(@job()))

  // What a hold sends shares a lane with nothing else, so neither can keep the other waiting.
  claim (result.0 is :mail(_, :hold)) == (self is :deliver(delivery) and delivery.kind is :hold)

  match self {
    :triage(arrival) => (:triage, arrival.job)
    // A storm's jobs share their thread's line, so it gets one worker at most.
    :expand(_) | :release(_, _) | :alert(_) => (:expansion, @storm_thread() else @job())
    // A release's parts share a line, so that a large one takes no more turns than any other job.
    :deliver(delivery) =>
      (:mail(delivery.server, delivery.kind), spool.original_job_id(delivery.job))
  }
}

// A storm is made of broad replies and releases. Returns the thread of such a task.
fn Task.storm_thread(self) -> ThreadId? {
  match self {
    :expand(arrival) if arrival.envelope.is_reply() => arrival.thread
    :release(_, release) => release.thread
    :triage(_) | :expand(_) | :alert(_) | :deliver(_) => none
  }
}

fn Work.lane(self) -> Lane { @task.place().0 }
fn Work.job(self) -> JobId { @task.job() }
fn Work.is_late(self) -> Bool { spool.is_from_before(@job(), Clock.now() - prompt_time) }

fn Work.rank(self) -> Rank {
  Rank { size: @findings.search.size(), may_be_storm: @task.storm_thread() is not none }
}

fn Task.job(self) -> JobId {
  match self {
    :triage(arrival) | :expand(arrival) => arrival.job
    :release(job, _) => job
    :alert(alert) => alert.job()
    :deliver(delivery) => delivery.job
  }
}

pub shared port SharedLanes = Lanes { add, start, finish, resume, oldest_parked_for, wake }

pub type Lanes { rotas: Map<Lane, Rota<Work>> = Map(), parked: Parking<Turn<Work>> = Parking.new() }
  // No task leaves the lanes, except by being started.
  claim every method except [start] { @keeps_all_of(old self) }

pub fn Lanes.new() -> Lanes { Lanes {} }

spec fn Lanes.has_waiting(self, lane: Lane, turn: Turn<Work>) -> Bool {
  @rotas.get(lane) is some(rota) and rota.has_waiting(turn)
}

spec fn Lanes.has_resting(self, lane: Lane, turn: Turn<Work>) -> Bool {
  @rotas.get(lane) is some(rota) and rota.has_resting(turn)
}

// Whether the tasks that were waiting still are, and those that were resting are resting or
// waiting.
spec fn Lanes.keeps_all_of(self, earlier: Lanes) -> Bool {
  every lane: Lane {
    every turn: Turn<Work> {
      (if earlier.has_waiting(lane, turn) { @has_waiting(lane, turn) })
        and if earlier.has_resting(lane, turn) {
          @has_resting(lane, turn) or @has_waiting(lane, turn)
        }
    }
  }
}

fn Lanes.add(edit self, take task: Task) {
  claim any turn: Turn<Work> {
    turn.task.task == old task and @has_waiting((old task).place().0, turn)
  }

  claim identical(@parked, old @parked)

  (lane, line) = task.place()
  began = if task is :triage(arrival) | :expand(arrival) {
    arrival.began
  } else {
    Clock.monotonic()
  }

  work = Work { task, began }
  @rotas.get_or_insert(lane, Rota.new()).add(Turn { line, is_late: work.is_late(), task: work })
  lane.has_work().wake_all()
}

fn Lanes.start(edit self, lane: Lane) -> Turn<Work>? {
  // A worker is only left idle if each task in its lane is resting, or behind one that has started.
  claim if result is none and @rotas.get(lane) is some(rota) {
    every line: Text { rota.waiting_in(line).is_empty() or rota.is_running(line) }
  }

  claim identical(@parked, old @parked)
  claim every other: Lane {
    every turn: Turn<Work> {
      @has_resting(other, turn) == (old self).has_resting(other, turn)
        and if (old self).has_waiting(other, turn) {
          @has_waiting(other, turn) or identical(result, some(turn))
        }
    }
  }

  (try @rotas.get(lane)).start()
}

// Whether a task is resting in its own lane, for no longer than it should.
spec fn Lanes.rests_with(self, task: Task, now: MonotonicTime) -> Bool {
  @rotas.get(task.place().0) is some(rota) and any rest in rota.rests() {
    rest.turn.task.task == task and rest.until <= now + longest_retry_delay
  }
}

// Nothing is given up on, since a server that's down for a day still has to get its mail.
fn Lanes.finish(edit self, take turn: Turn<Work>, outcome: Outcome, now: MonotonicTime) {
  // A task that isn't done is parked for each address that it needs, or else rests.
  claim if outcome is :needs(addresses) {
    job = (old turn).task.job()
    identical(@parked.tasks.get(job), some(old turn))
      and every address in addresses { @parked.is_waiting(job, address) }
  } else {
    identical(@parked, old @parked)
  }

  claim if outcome is :failed { @rests_with((old turn).task.task, now) }
  claim every job, _ in old @parked.tasks { @parked.keeps(job, old @parked) }
  claim every lane, before in old @rotas {
    @rotas.get(lane) is some(rota) and every rest in before.rests() {
      any each in rota.rests() { identical(each, rest) }
    }
  }

  // Its line goes on to the next task, so none waits for a lookup or a server that it doesn't need.
  claim not @rotas[(old turn).task.task.place().0].is_running((old turn).line)

  lane = turn.task.lane()
  edit rota = @rotas[lane]
  rota.finish(turn.line)
  match outcome {
    :done => {}
    :needs(addresses) => @parked.park(turn.task.job(), turn, addresses)
    :failed => {
      turn.failures += 1
      turn.is_late = true
      until = now + backoff.delay_after(turn.failures, first_retry_delay, longest_retry_delay)
      rota.rest(turn, until)
    }
  }

  lane.has_work().wake_all()
}

// Brings back the tasks that are parked for an address. If it has been answered, they're handed the
// answer, since the cache may not keep it. Otherwise they ask for what they still need.
fn Lanes.resume(edit self, address: Address, answer: Answer?) {
  // Each job that was parked for it is back in its line, and the others stay parked.
  claim every job, turn in old @parked.tasks {
    if (old @parked).is_waiting(job, address) {
      not @parked.tasks.has(job) and @is_back(turn, answer)
    } else {
      @parked.keeps(job, old @parked)
    }
  }

  turns = @parked.unpark(address)
  spec unparked = turns
  for at, turn in take turns {
    invariant every earlier in unparked[..at] { @is_back(earlier, answer) }

    @put_back(turn, answer)
  }
}

// Whether a task that was parked is waiting in its line again, with all that it had, and with any
// new answer that it lacked.
spec fn Lanes.is_back(self, parked: Turn<Work>, answer: Answer?) -> Bool {
  any turn: Turn<Work> {
    search = turn.task.findings.search
    @has_waiting(parked.task.task.place().0, turn)
      and turn.line == parked.line
      and turn.task.task == parked.task.task
      and search.has_grown_from(parked.task.findings.search)
      and if answer is some(given) { not search.pending.has(given.address) }
  }
}

fn Lanes.put_back(edit self, take turn: Turn<Work>, answer: Answer?) {
  claim @is_back(old turn, answer) and identical(@parked, old @parked)

  if answer is some(given) {
    turn.task.findings.search.learn(given)
    turn.task.findings.sender.learn(given)
  }

  turn.is_late = turn.task.is_late()
  lane = turn.task.lane()
  spec woken = turn
  @rotas[lane].add(turn)
  prove @has_waiting(lane, woken)
  lane.has_work().wake_all()
}

fn Lanes.oldest_parked_for(self, address: Address) -> JobId? { @parked.oldest_waiting_for(address) }

// Brings back the tasks that have rested. Call it regularly.
fn Lanes.wake(edit self, now: MonotonicTime) {
  claim every _, rota in @rotas {
    every rest in rota.rests() { rest.until > now }
  }

  claim identical(@parked, old @parked)

  for lane, edit rota in @rotas {
    if rota.wake(now) { lane.has_work().wake_all() }
  }
}

const work_added = tasks.Notify.new()

fn Lane.has_work(self) -> tasks.Notify { work_added.derive_from_text("{self}") }

// Works on a lane's tasks, one at a time, until `perform` fails or this task is canceled.
pub fn serve<E>(lane: Lane, perform: fn(Task, edit Findings) -> Outcome fails E) {
  loop {
    :ok(turn) = lane.has_work().wait_for_item(() => SharedLanes.start(lane)) else return
    take_turn(turn, perform)
    _ = tasks.yield_now()
  }
}

fn take_turn<E>(take turn: Turn<Work>, perform: fn(Task, edit Findings) -> Outcome fails E) {
  // The task is handed back, and if it's parked then its questions are put.
  claim if succeeds {
    any SharedLanes.finish(ended, outcome, _) returned _ {
      ended.task.task == (old turn).task.task
        and ended.line == (old turn).line
        and if outcome is :needs(addresses) { SharedLookups.ask(addresses, _, _) called }
    }
  }

  // It's parked first, so that it can't miss the answer.
  claim before SharedLookups.ask(_, _, _) { SharedLanes.finish called }

  edit work = turn.task
  outcome = perform(work.task, edit work.findings)
  (rank, began) = (work.rank(), work.began)
  SharedLanes.finish(turn, outcome, Clock.monotonic())
  if outcome is :needs(addresses) { SharedLookups.ask(addresses, rank, began) }
}
