// The jobs that are waiting for the directory. Each goes on once any one of its lookups has ended.
import ./addresses { Address }
import ./spool { JobId }

pub type Parking<T> {
  pub readonly tasks: Map<JobId, T> = Map(),
  // The jobs that were parked for each address. Some may have gone on since, with another's answer.
  waiters: Map<Address, Set<JobId>> = Map(),
}
  // For every parked job, there's a lookup whose end will bring it back.
  claim every job, _ in @tasks {
    any address: Address { is_waiter(@waiters, job, address) }
  }

pub fn Parking.new<T>() -> Parking<T> { Parking<T> {} }

spec fn is_waiter(waiters: Map<Address, Set<JobId>>, job: JobId, address: Address) -> Bool {
  waiters.get(address) is some(jobs) and jobs.has(job)
}

pub spec fn Parking.is_waiting(self, job: JobId, address: Address) -> Bool {
  @tasks.has(job) and is_waiter(@waiters, job, address)
}

// Whether a job is parked just as it was, for all the same addresses.
pub spec fn Parking.keeps(self, job: JobId, earlier: Parking<T>) -> Bool {
  identical(@tasks.get(job), earlier.tasks.get(job)) and every address: Address {
    @is_waiting(job, address) == earlier.is_waiting(job, address)
  }
}

pub fn Parking.park(edit self, job: JobId, take task: T, addresses: [Address]) {
  require not addresses.is_empty() and not @tasks.has(job)

  claim identical(@tasks.get(job), some(old task))
  claim every address in addresses { @is_waiting(job, address) }
  claim every other: JobId { other == job or @keeps(other, old self) }

  for at, address in addresses {
    invariant identical(@tasks, old @tasks)
    invariant every other: JobId {
      every asked: Address {
        is_waiter(@waiters, other, asked)
          == (is_waiter(old @waiters, other, asked)
            or (other == job and addresses[..at].has(asked)))
      }
    }

    @waiters.get_or_insert(address, Set()).add(job)
  }

  prove is_waiter(@waiters, job, addresses[0])
  @tasks[job] = task
}

pub fn Parking.oldest_waiting_for(self, address: Address) -> JobId? {
  (try @waiters.get(address)).keys().filter(job => @tasks.has(job)).min()
}

// Returns the tasks that were waiting for this address.
pub fn Parking.unpark(edit self, address: Address) -> List<T> {
  claim every job: JobId {
    if (old self).is_waiting(job, address) { not @tasks.has(job) } else { @keeps(job, old self) }
  }

  // Each of those is returned, and there are no more than those.
  claim every job, task in old @tasks {
    @tasks.has(job) or any each in result { identical(each, task) }
  }

  claim result.size == (old @tasks).size - @tasks.size

  jobs = @waiters.swap_remove(address) else return []
  var found = List<T>()
  for job in jobs {
    invariant identical(@waiters.get(address), none)
    invariant every other: Address {
      other == address or identical(@waiters.get(other), (old @waiters).get(other))
    }

    invariant every other: JobId {
      if jobs.has(other) and not _rest.has(other) {
        not @tasks.has(other)
      } else {
        identical(@tasks.get(other), (old @tasks).get(other))
      }
    }

    invariant every other, task in old @tasks {
      @tasks.has(other) or any each in found { identical(each, task) }
    }

    invariant found.size == (old @tasks).size - @tasks.size

    if @tasks.swap_remove(job) is some(task) { found.push(task) }
  }

  found
}

test "a job comes back with the first of its answers, and only once" {
  var parking = Parking<Int>.new()
  parking.park("1", 1, ["x@co", "y@co"])
  parking.park("2", 2, ["y@co"])
  expect parking.unpark("z@co").is_empty()
  expect parking.unpark("x@co") == [1] and parking.unpark("y@co") == [2]
  expect parking.tasks.is_empty()
}

test "a job that has gone on isn't the oldest that's waiting" {
  var parking = Parking<Int>.new()
  for job in [JobId("3"), "2"] { parking.park(job, 0, ["y@co"]) }
  parking.park("1", 0, ["x@co", "y@co"])
  expect parking.oldest_waiting_for("y@co") == "1"
  _ = parking.unpark("x@co")
  expect parking.oldest_waiting_for("y@co") == "2" and parking.oldest_waiting_for("x@co") is none
}
