// A queue that shares its workers fairly. Tasks wait in lines, and the lines take turns, so a line
// of a thousand tasks delays a newcomer no more than a line of one. Late tasks get every other
// turn between them, so a thousand lines of those don't delay it either.

pub data Turn<T> { line: Text, task: T, failures: Size = 0, is_late: Bool = false }

data Resting<T> { until: MonotonicTime, turn: Turn<T> }

pub type Rota<T> {
  // A line stays here while one of its tasks is running, even if no other is waiting.
  lines: Map<Text, Deque<Turn<T>>> = Map(),
  // The lines that have a task waiting and none running, in the order of their turns.
  ready: Deque<Text> = Deque(),
  late: Deque<Text> = Deque(),  // The same, for the lines whose next task is late.
  was_late: Bool = false,       // Whether the last task to start was.
  resting: Heap<Resting<T>> = Heap(),
}

pub fn Rota.new<T>() -> Rota<T> { Rota<T> {} }

pub fn Rota.add(edit self, take turn: Turn<T>) {
  line = copy turn.line
  is_new = not @lines.has(line)
  @lines.get_or_insert(line, Deque()).push_back(turn)
  if is_new { @make_ready(line) }
}

fn Rota.make_ready(edit self, line: Str) {
  if @lines[line][0].is_late { @late.push_back(line) } else { @ready.push_back(line) }
}

// Takes the next task. Its line gets no other turn until `finish` or `resume` is called.
pub fn Rota.start(edit self) -> Turn<T>? {
  @was_late = not @late.is_empty() and (@ready.is_empty() or not @was_late)
  line = try if @was_late { @late.pop_front() } else { @ready.pop_front() }
  @lines[line].pop_front() else panic("a ready line has a task")
}

pub fn Rota.finish(edit self, line: Str) {
  if @lines[line].is_empty() { _ = @lines.swap_remove(line) } else { @make_ready(line) }
}

// Puts a task that was started, and not finished, back at the head of its line.
pub fn Rota.resume(edit self, take turn: Turn<T>) {
  line = copy turn.line
  @lines[line].push_front(turn)
  @make_ready(line)
}

// Keeps a task out of its line for a while, so that one that can't be done yet holds nothing up.
pub fn Rota.rest(edit self, take turn: Turn<T>, until: MonotonicTime) {
  @resting.push(Resting { until, turn }, (a, b) => a.until < b.until)
}

// Puts the tasks that have rested long enough at the back of their lines. Returns true if a
// task is ready to start.
pub fn Rota.wake(edit self, now: MonotonicTime) -> Bool {
  while @resting.peek() is some(first) and first.until <= now {
    rested = @resting.pop((a, b) => a.until < b.until) else panic("it was just seen")
    @add(take rested.turn)
  }

  not @ready.is_empty() or not @late.is_empty()
}
