import sim

with Board = Lanes.new()

fn batch(job: JobId, number: Int, is_small: Bool = false) -> Task {
  :deliver(Delivery { job, number, server: "east", is_small })
}

test "a small message doesn't share a lane with a broad one" {
  Board.add(batch("a", 1))
  Board.add(batch("b", 1, is_small: true))
  expect Board.start(:small_mail("west")) is none
  expect Board.start(:small_mail("east"))?.task == batch("b", 1, is_small: true)
  expect Board.start(:small_mail("east")) is none
}

test "a task that keeps failing is tried less often, but at least every five minutes" {
  sim.set_max_delay(0ms)
  Board.add(batch("a", 1))
  start = Clock.monotonic()
  var tries = List<Int>()
  tasks.cancel_when(
    () => serve(:broad_mail("east"), _ => {
      tries.push((Clock.monotonic() - start).seconds())
      :failed
    }),
    () => for _ in 0..1200 {
      _ = tasks.sleep(1s)
      Board.wake(Clock.monotonic())
    },
  )
  expect tries == [0, 1, 3, 7, 15, 31, 63, 127, 255, 511, 811, 1111]
}
