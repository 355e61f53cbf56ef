// The work that's waiting. Each lane has workers of its own, so one that's stuck or swamped holds
// up no other. None of this is saved, since it's rebuilt from the spool at each start.
import backoff
import tasks
import ./ledger { Release }
import ./messages { Envelope }
import ./outbox { Delivery }
import ./rota { Rota, Turn }
import ./spool { JobId, ThreadId }

pub type Lane =
  | triage                    // sorts small messages, and passes the rest on
  | expansion                 // sorts messages that need large lists
  | small_mail(server: Text)  // delivers to one server
  | broad_mail(server: Text)

pub table workers_for(lane: Lane) -> Int {
  :triage                          => 8
  :expansion                       => 4
  :small_mail(_) or :broad_mail(_) => 4
}

pub data Arrival { job: JobId, thread: ThreadId, envelope: Envelope }

pub type Task = triage(Arrival) | expand(Arrival) | release(JobId, Release) | deliver(Delivery)

pub type Outcome =
  | done
  | busy    // It has to wait for another task's lookup.
  | failed  // Another server let it down.

const first_retry_delay = 1s
const longest_retry_delay = 5m

// Returns a task's lane, and the line that it joins there.
fn Task.place(self) -> (Lane, Text) {
  match self {
    :triage(arrival) => (:triage, arrival.job)
    :expand(arrival) => (:expansion, arrival.thread)  // A storm gets one worker at most.
    :release(_, release) => (:expansion, release.thread)
    :deliver(delivery) if delivery.is_small => (:small_mail(delivery.server), delivery.job)
    :deliver(delivery) => (:broad_mail(delivery.server), delivery.job)
  }
}

pub shared port Board = Lanes { add, start, finish, wake }

pub type Lanes { rotas: Map<Lane, Rota<Task>> = Map() }

pub fn Lanes.new() -> Lanes { Lanes {} }

fn Lanes.add(edit self, take task: Task) {
  (lane, line) = task.place()
  @rotas.get_or_insert(lane, Rota.new()).add(Turn { line, task })
  lane.has_work().wake_all()
}

fn Lanes.start(edit self, lane: Lane) -> Turn<Task>? { (try @rotas.get(lane)).start() }

// Nothing is given up on, since a server that's down for a day still has to get its mail.
fn Lanes.finish(
  edit self,
  lane: Lane,
  take turn: Turn<Task>,
  outcome: Outcome,
  now: MonotonicTime,
) {
  edit rota = @rotas[lane]
  rota.finish(turn.line)
  match outcome {
    :done => {}
    :busy => rota.rest(turn, now)
    :failed => {
      turn.failures += 1
      until = now + backoff.delay_after(turn.failures, first_retry_delay, longest_retry_delay)
      rota.rest(turn, until)
    }
  }

  lane.has_work().wake_all()
}

// Brings back the tasks that have rested. Call it regularly.
fn Lanes.wake(edit self, now: MonotonicTime) {
  for lane, edit rota in @rotas {
    if rota.wake(now) { lane.has_work().wake_all() }
  }
}

const work_added = tasks.Notify.new()

fn Lane.has_work(self) -> tasks.Notify { work_added.derive_from_text("{self}") }

// Works on a lane's tasks, one at a time, until `perform` fails or this task is canceled.
pub fn serve<E>(lane: Lane, perform: fn(Task) -> Outcome fails E) {
  while lane.has_work().wait_for_item(() => Board.start(lane)) is :ok(turn) {
    outcome = perform(turn.task)
    Board.finish(lane, turn, outcome, Clock.monotonic())
    _ = tasks.yield_now()
  }
}
