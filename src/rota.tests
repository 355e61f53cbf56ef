fn run_all(edit rota: Rota<Int>) -> List<Int> {
  var done = List<Int>()
  while rota.start() is some(turn) {
    done.push(turn.task)
    rota.finish(turn.line)
  }

  done
}

test "a long line takes turns with a short one" {
  var rota = Rota<Int> {}
  for task in 1..=4 { rota.add(Turn { line: "storm", task }) }
  for task in 8..=9 { rota.add(Turn { line: "lunch", task }) }
  expect run_all(edit rota) == [1, 8, 2, 9, 3, 4]
}

test "late lines get every other turn between them" {
  var rota = Rota<Int> {}
  for task in 1..=4 { rota.add(Turn { line: "{task}", task, is_late: true }) }
  for task in 8..=9 { rota.add(Turn { line: "{task}", task }) }
  expect run_all(edit rota) == [1, 8, 2, 9, 3, 4]
}

test "a resting task holds nothing up, and comes back on time" {
  var rota = Rota<Int> {}
  now = Clock.monotonic()
  rota.rest(Turn { line: "a", task: 1 }, now + 2s)
  rota.rest(Turn { line: "a", task: 2 }, now + 1s)
  rota.add(Turn { line: "a", task: 3 })
  expect rota.wake(now + 1s)
  expect run_all(edit rota) == [3, 2]
  expect rota.wake(now + 2s)
  expect run_all(edit rota) == [1]
}

type LineName = a | b | c
type Step = add(LineName, is_late: Bool) | start | finish(LineName)

test "each task runs once, and a line runs its tasks one at a time, in order" (steps: List<Step>) {
  var rota = Rota<Int> {}, waiting = List<Turn<Int>>(), running = Map<Text, Turn<Int>>()
  for task, step in steps {
    match step {
      :add(line, is_late) => {
        rota.add(Turn { line: line.name, task, is_late })
        waiting.push(Turn { line: line.name, task, is_late })
      }
      :start => if rota.start() is some(turn) {
        expect running.put(turn.line, turn) is none
        expect waiting.first_where(each => each.line == turn.line) == turn
        waiting.retain(each => each != turn)
      } else {
        expect waiting.all(each => running.has(each.line))
      }
      :finish(line) => if running.swap_remove(line.name) is not none { rota.finish(line.name) }
    }
  }

  for line, _ in running { rota.finish(line) }
  expect run_all(edit rota).sorted() == waiting.map(turn => turn.task).sorted()
}
