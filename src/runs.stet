// Keeps a list of numbers as runs of consecutive ones. Most people get nearly all of a release's
// replies, so which ones they get takes a few bytes, however many there are.

pub data Run { first: Int, end: Int }

spec fn spelled_out(runs: [Run]) -> [Int] { runs.flat_map(run => range_list(run.first, run.end)) }

pub fn of(numbers: [Int]) -> List<Run> {
  claim spelled_out(result) == numbers

  var runs = List<Run>()
  for at, number in numbers {
    invariant spelled_out(runs) == numbers[..at]
    invariant every run in runs { run.first < run.end }

    if edit runs.last() is some(run) and run.end == number {
      run.end += 1
    } else {
      runs.push(Run { first: number, end: number + 1 })
    }
  }

  runs
}

pub fn numbers_in(runs: [Run]) -> List<Int> {
  claim result == spelled_out(runs)

  var numbers = List<Int>()
  for at, run in runs {
    invariant numbers == spelled_out(runs[..at])

    for number in run.first..run.end { numbers.push(number) }
  }

  numbers
}

expect of([0, 1, 2, 4, 5]) == [Run { first: 0, end: 3 }, Run { first: 4, end: 6 }]

test "runs spell out the numbers that they were made of" (small: List<u8>) {
  numbers = small.map(number => Int(number % 8))
  expect numbers_in(of(numbers)) == numbers
}
