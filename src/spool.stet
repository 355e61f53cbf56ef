// The folder that holds all of the worker's state, so that it can be killed at any moment.
//
//   inbox/      messages that have arrived
//   queue/      a job for each message that the worker has taken
//   releases/   a job for each release by a moderator, or for each reply of one that's been divided
//   alerts/     a job for each hold that the moderator has yet to be told of
//   threads/    the record of each thread
//   links/      the thread of each reply, and of each letter that the worker wrote
//   held/       the replies that were held, in a folder for each thread
//   outbox/     a parcel for each job, which has the batches that are still to be delivered
//   rejected/   messages that couldn't be read, or were for nobody
//   refused/    the people who were given up from each batch, with one copy of their message
//
// A parcel is a draft until its job's file is removed, and nothing is sent from a draft. So after
// a crash a job can start again, even if its lists have changed, and nobody gets a second copy.
import codec
import io

pub type Id = Text where not it.is_empty() and it.bytes.all(byte => byte is '0'..='9' | 'a'..='f')
pub type JobId = Id
pub type ThreadId = Id

const new_id_size = 13 + 4 * 2

// These ids sort by when they were made.
pub fn new_job_id(now: Moment) -> JobId { "{now.micros().hex(13)}{codec.hex(Random.bytes(4))}" }

// The alert of the hold that a reply began is a job of its own, and needs a parcel of its own.
pub fn alert_job_id(reply: JobId) -> JobId { "{reply}a" }

// So is each reply of a release that has been divided.
pub fn part_job_id(release: JobId, reply: JobId) -> JobId { "{release}{reply}" }

pub type JobKind =
  | original  // a message that arrived, or a release that a moderator made
  | alert_of(reply: JobId)
  | part_of(release: JobId)

// A job's kind is saved only in the shape of its id, which nothing else should take apart.
pub fn kind_of(job: JobId) -> JobKind {
  claim (result is :original) == (job.size <= new_id_size)

  // An alert's id is only one character longer than that, so no part is taken for one.
  claim if job.size > new_id_size + 1 { result == :part_of(original_job_id(job)) }

  if job.size <= new_id_size { return :original }
  from = original_job_id(job)
  if job == alert_job_id(from) { :alert_of(from) } else { :part_of(from) }
}

// Returns the job that this one came from, or else this one.
pub fn original_job_id(job: JobId) -> JobId { job.first_bytes(new_id_size) }

pub fn is_from_before(job: JobId, time: Moment) -> Bool { job < time.micros().hex(13) }

pub type Place =
  | inbox
  | queue
  | releases
  | alerts
  | threads
  | links
  | held
  | outbox
  | rejected
  | refused

pub type Spool { top: Path }

pub fn Spool.new(top: Path) -> Spool { Spool { top } }
pub fn Spool.folder(self, place: Place) -> Path { "{@top}/{place.name}" }

// Makes the folders, and keeps other workers out. It fails with `busy` if one is running.
pub fn Spool.take_over(self) -> io.Lock {
  claim if succeeds {
    every place in Place.all { io.sync(@folder(place)) returned _ }
  }

  for place in Place.all { io.make_folders(@folder(place)) }
  lock = io.lock("{@folder(:queue)}/", 0s)

  // A worker that was killed may have left changes that a power failure could still undo.
  for place in Place.all { io.sync(@folder(place)) }
  lock
}

// Returns the names of the files in the inbox, oldest first. A file that's still being written
// should have a name that begins with a dot or ends in ~.
pub fn Spool.arrivals(self) -> List<Text> {
  files = io.list(@folder(:inbox)).filter(entry => {
    entry.stat.kind is :file and not entry.name.starts_with(".") and not entry.name.ends_with("~")
  })

  files.sorted_by(entry => entry.stat.modified).map(entry => entry.name)
}

// Moves a message to the queue. Returns false if its sender has taken it back.
pub fn Spool.accept(self, name: Str, id: JobId) -> Bool {
  io.rename(
    "{@folder(:inbox)}/{name}",
    @job_file(:queue, id),
  ) catch io.Error { reason: :missing, .. } {
    return false
  }

  true
}

pub fn Spool.read_message(self, id: JobId) -> List<u8> { io.read(@job_file(:queue, id)) }

pub fn Spool.reject_message(self, id: JobId) {
  io.rename(@job_file(:queue, id), @job_file(:rejected, id))
}

pub fn Spool.reject_copy(self, id: JobId, raw: [u8]) { io.save(@job_file(:rejected, id), raw) }

pub fn Spool.has_job(self, id: JobId) -> Bool { @place_of(id) is not none }

pub fn Spool.finish_job(self, id: JobId) {
  if @place_of(id) is some(place) { io.remove(@job_file(place, id)) }
}

fn Spool.place_of(self, job: JobId) -> Place? {
  for place in [Place.queue, :releases, :alerts] {
    if io.exists(@job_file(place, job)) { return place }
  }

  none
}

pub fn Spool.job_file(self, place: Place, id: JobId) -> Path { "{@folder(place)}/{id}" }

// Returns the jobs or the threads that are in a folder.
pub fn Spool.ids(self, place: Place) -> List<Id> { ids_in(@folder(place)) }

// This leaves out the temporary file of a save that was interrupted.
pub fn ids_in(folder: Path) -> List<Id> { io.list_names(folder).filter_map(name => Id.of(name)) }

test "an id gives back the kind of job that it was made for" {
  (release, reply) = (new_job_id(Clock.now()), new_job_id(Clock.now()))
  expect kind_of(release) is :original
  expect kind_of(alert_job_id(reply)) == :alert_of(reply)
  expect kind_of(part_job_id(release, reply)) == :part_of(release)
}
