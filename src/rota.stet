// A queue that shares its workers fairly. Tasks wait in lines, and the lines take turns, so a line
// of a thousand tasks delays a newcomer no more than a line of one. Late tasks get every other
// turn between them, so a thousand lines of those don't delay it either.

pub data Turn<T> { line: Text, task: T, failures: Size = 0, is_late: Bool = false }

pub data Resting<T> { until: MonotonicTime, turn: Turn<T> }

data Line<T> { waiting: Deque<Turn<T>> = Deque(), is_running: Bool = false }

pub type Rota<T> {
  // A line stays here while one of its tasks is running, even if no other is waiting.
  lines: Map<Text, Line<T>> = Map(),
  ready: Ready = Ready {},
  resting: Heap<Resting<T>> = Heap(),
}
  // Each line is either running a task, or has one waiting and is due exactly one turn.
  claim every _, line in @lines { line.is_running or not line.waiting.is_empty() }
  claim every name, line in @lines {
    every turn in line.waiting { turn.line == name }
  }
  claim every name: Text {
    @ready.turns_for(name)
      == if @lines.get(name) is some(line) and not line.is_running { 1 } else { 0 }
  }
  claim is_heap(@resting.items(), (a, b) => a.until < b.until)

pub fn Rota.new<T>() -> Rota<T> { Rota<T> {} }

// The tasks that are waiting in a line, in order.
pub spec fn Rota.waiting_in(self, name: Text) -> [Turn<T>] {
  if @lines.get(name) is some(line) { line.waiting.items() } else { [] }
}

pub spec fn Rota.rests(self) -> [Resting<T>] { @resting.items() }

pub fn Rota.is_running(self, name: Str) -> Bool {
  @lines.get(name) is some(line) and line.is_running
}

// Whether nothing has changed, apart from this line.
pub spec fn Rota.differs_only_in(self, name: Text, earlier: Rota<T>) -> Bool {
  identical(@resting, earlier.resting) and every other: Text {
    other == name or identical(@lines.get(other), earlier.lines.get(other))
  }
}

pub fn Rota.add(edit self, take turn: Turn<T>) {
  spec name = (old turn).line
  claim identical(@waiting_in(name), (old self).waiting_in(name) + [old turn])
  claim @is_running(name) == (old self).is_running(name) and @differs_only_in(name, old self)

  if not @lines.has(turn.line) { @ready.push(turn.line, turn.is_late) }
  edit line = @lines.get_or_insert(copy turn.line, Line {})
  line.waiting.push_back(turn)
}

// Takes the next task. Its line gets no other turn until `finish` is called.
pub fn Rota.start(edit self) -> Turn<T>? {
  // It finds none only if every task that's waiting is behind one that's running.
  claim if result is none {
    identical(@lines, old @lines)
      and identical(@resting, old @resting)
      and every name: Text { @waiting_in(name).is_empty() or @is_running(name) }
  }

  // It takes the first task of a line that had none running, and no other.
  claim if result is some(turn) {
    identical([turn] + @waiting_in(turn.line), (old self).waiting_in(turn.line))
      and not (old self).is_running(turn.line)
      and @is_running(turn.line)
      and @differs_only_in(turn.line, old self)
  }

  name = try @ready.pop()
  edit line = @lines[name]
  line.is_running = true
  line.waiting.pop_front() else panic("a ready line has a task")
}

pub fn Rota.finish(edit self, name: Str) {
  require @is_running(name)

  claim identical(@waiting_in(name), (old self).waiting_in(name))
  claim not @is_running(name) and @differs_only_in(name, old self)

  edit line = @lines[name]
  line.is_running = false
  if line.waiting.first() is some(next) {
    @ready.push(name, next.is_late)
  } else {
    _ = @lines.swap_remove(name)
  }
}

// Keeps a task out of its line for a while, so that one that can't be done yet holds nothing up.
pub fn Rota.rest(edit self, take turn: Turn<T>, until: MonotonicTime) {
  claim is_permutation(@rests(), (old self).rests() + [Resting { until, turn: old turn }])
  claim identical(@lines, old @lines)

  @resting.push(Resting { until, turn }, (a, b) => a.until < b.until)
}

// Whether a task is waiting in its line.
pub spec fn Rota.has_waiting(self, turn: Turn<T>) -> Bool {
  any each in @waiting_in(turn.line) { identical(each, turn) }
}

pub spec fn Rota.has_resting(self, turn: Turn<T>) -> Bool {
  any rest in @rests() { identical(rest.turn, turn) }
}

// Puts the tasks that have rested long enough at the back of their lines. Returns true if a
// task is ready to start.
pub fn Rota.wake(edit self, now: MonotonicTime) -> Bool {
  // No task rests past its time, and each that stops resting is in its line.
  claim every rest in @rests() { rest.until > now }
  claim @has_only_woken(old self, now)
  claim result == any name: Text { not @waiting_in(name).is_empty() and not @is_running(name) }

  while @resting.peek() is some(first) and first.until <= now {
    invariant @has_only_woken(old self, now)

    rested = @resting.pop((a, b) => a.until < b.until) else panic("it was just seen")
    @add(take rested.turn)
  }

  not @ready.is_empty()
}

pub spec fn Rota.has_only_woken(self, earlier: Rota<T>, now: MonotonicTime) -> Bool {
  (every rest in earlier.rests() {
    (any each in @rests() { identical(each, rest) })
      or (rest.until <= now and @has_waiting(rest.turn))
  })
    and every name: Text {
      earlier.waiting_in(name).is_prefix_of(@waiting_in(name))
        and @is_running(name) == earlier.is_running(name)
    }
}

// The lines that have a task waiting and none running, in the order of their turns.
type Ready {
  prompt: Deque<Text> = Deque(),
  late: Deque<Text> = Deque(),  // The lines whose next task is late.
  was_late: Bool = false,       // Whether the last task to start was.
}

spec fn Ready.turns_for(self, line: Text) -> Int {
  @prompt.items().count_of(line) + @late.items().count_of(line)
}

fn Ready.is_empty(self) -> Bool { @prompt.is_empty() and @late.is_empty() }

fn Ready.push(edit self, line: Str, is_late: Bool) {
  claim every name: Text {
    @turns_for(name) == (old self).turns_for(name) + if name == line { 1 } else { 0 }
  }

  if is_late { @late.push_back(line) } else { @prompt.push_back(line) }
}

fn Ready.pop(edit self) -> Text? {
  claim (result is none) == (old self).is_empty()
  claim every name: Text {
    @turns_for(name) == (old self).turns_for(name) - if result == name { 1 } else { 0 }
  }

  // While both kinds are waiting, they alternate.
  claim if not (old @prompt).is_empty() and not (old @late).is_empty() {
    @was_late != old @was_late
      and result == if @was_late { (old @late).first() } else { (old @prompt).first() }
  }

  @was_late = not @late.is_empty() and (@prompt.is_empty() or not @was_late)
  if @was_late { @late.pop_front() } else { @prompt.pop_front() }
}
