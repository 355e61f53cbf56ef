import sim
import ./lookups { Lookups }

with SharedLanes = Lanes.new(), SharedLookups = Lookups.new()

fn batch(job: JobId, number: Int, kind: MailKind = :broad) -> Task {
  :deliver(Delivery { job, number, server: "east", kind })
}

test "a small message doesn't share a lane with a broad one" {
  SharedLanes.add(batch("a", 1))
  SharedLanes.add(batch("b", 1, :small))
  expect SharedLanes.start(:mail("west", :small)) is none
  expect SharedLanes.start(:mail("east", :small))?.task.task == batch("b", 1, :small)
  expect SharedLanes.start(:mail("east", :small)) is none
}

test "a task that keeps failing is tried less often, but at least every five minutes" {
  sim.set_max_delay(0ms)
  SharedLanes.add(batch("a", 1))
  start = Clock.monotonic()
  var tries = List<Int>()
  tasks.cancel_when(
    () => serve(:mail("east", :broad), (_, _) => {
      tries.push((Clock.monotonic() - start).seconds())
      :failed
    }),
    () => for _ in 0..1200 {
      _ = tasks.sleep(1s)
      SharedLanes.wake(Clock.monotonic())
    },
  )
  expect tries == [0, 1, 3, 7, 15, 31, 63, 127, 255, 511, 811, 1111]
}

fn release(job: JobId, thread: ThreadId) -> Task {
  :release(job, Release { thread, is_combined: false })
}

fn start_job(job: JobId) -> Turn<Work> {
  turn = SharedLanes.start(:expansion) else panic("job {job} should be ready")
  expect turn.task.job() == job
  turn
}

test "a parked task lets its line go on, and keeps its findings even if a lookup fails" {
  for job in ["1", "2", "3"] { SharedLanes.add(release(JobId(job), "a")) }

  now = Clock.monotonic()
  var turn = start_job("1")
  turn.task.findings.search.add(["x@co", "y@co"])
  expect SharedLanes.start(:expansion) is none
  SharedLanes.finish(turn, :needs(["x@co", "y@co"]), now)
  SharedLanes.finish(start_job("2"), :done, now)

  SharedLanes.resume("x@co", Answer { address: "x@co", entry: Frozen.of(:unknown) })
  SharedLanes.finish(start_job("3"), :done, now)
  turn = start_job("1")
  expect turn.task.findings.search.pending.keys() == ["y@co"]
  SharedLanes.finish(turn, :needs(["y@co"]), now)

  expect SharedLanes.oldest_parked_for("y@co") == "1"
  SharedLanes.resume("y@co", none)
  expect start_job("1").task.findings.search.answers.keys() == ["x@co"]
}
