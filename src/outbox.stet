// The mail that's waiting for its mailbox servers. Each job leaves one parcel, which is a folder
// with its letters and a file for each batch. A batch's file is removed once it's delivered.
import bytes { Bytes }
import io
import json { Json }
import ./addresses { Address }
import ./batches { Batch }
import ./messages { Content }
import ./spool { JobId, Spool }

// One batch in a parcel, without its recipients, which stay on the disk until they're needed.
pub data Delivery { job: JobId, number: Int, server: Text, is_small: Bool }

// This is the same at every try, so that a server can drop a repeat.
pub fn Delivery.key(self) -> Text { "{@job}-{@number}" }

data SavedBatch { delivery: Delivery, letter: Int, recipients: List<Address> }
SavedBatch is Bytes { is_saved = true }

pub type Draft {
  spool: Spool,
  job: JobId,
  letter_count: Int = 0,
  deliveries: List<Delivery> = [],
  unsynced: List<Path> = [],
}

// Starts a job's parcel, in place of any draft that an earlier try left.
pub fn Draft.new(spool: Spool, job: JobId) -> Draft {
  io.remove_tree(parcel_folder(spool, job))
  Draft { spool, job }
}

pub fn Draft.add(edit self, content: Content, batches: [Batch], is_small: Bool) {
  if @letter_count == 0 { io.make_folders(batch_folder(@spool, @job)) }
  @letter_count += 1
  @save(letter_file(@spool, @job, @letter_count), content.bytes())

  for batch in batches {
    delivery = Delivery { job: @job, number: @deliveries.size + 1, server: batch.server, is_small }
    saved = SavedBatch { delivery, letter: @letter_count, recipients: batch.recipients }
    @save(batch_file(@spool, delivery), bytes.encode(saved))
    @deliveries.push(delivery)
  }
}

fn Draft.save(edit self, file: Path, contents: [u8]) {
  io.save(file, contents, durable: false)
  @unsynced.push(file)
}

// Finishes the job, and returns the batches that may now be sent.
pub fn Draft.commit(take self) -> List<Delivery> {
  // The job's file is only removed once all that was written for it is safe from a power failure.
  claim before Spool.finish_job(_, _) {
    old @letter_count <= 0 or any io.sync_all(synced) returned _ {
      every file in old @unsynced { synced.has(file) }
    }
  }

  claim if succeeds { Spool.finish_job(_, old @job) returned _ }

  if @letter_count > 0 {
    io.sync_all(@unsynced + [batch_folder(@spool, @job), parcel_folder(@spool, @job)])
  }

  @spool.finish_job(@job)
  take @deliveries
}

// Returns the batches that an earlier run left. Call it before any job starts.
pub fn recover(from: Spool) -> List<Delivery> {
  var deliveries = List<Delivery>()
  for job in from.ids(:outbox) {
    folder = batch_folder(from, job)
    names = io.list_names(folder) catch io.Error { reason: :missing, .. } { [] }
    if from.has_job(job) or names.is_empty() {
      io.remove_tree(parcel_folder(from, job))
      continue
    }

    for name in names { deliveries.push(read_batch("{folder}/{name}").delivery) }
  }

  deliveries
}

pub data Shipment is Json { recipients: List<Address>, message: List<u8> }

pub fn load(from: Spool, delivery: Delivery) -> Shipment {
  batch = read_batch(batch_file(from, delivery))
  message = io.read(letter_file(from, delivery.job, batch.letter))
  Shipment { recipients: batch.recipients, message }
}

pub fn remove(from: Spool, delivery: Delivery) {
  io.remove(batch_file(from, delivery))
  if io.remove_folder_if_empty(batch_folder(from, delivery.job)) {
    io.remove_tree(parcel_folder(from, delivery.job), durable: false)
  }
}

fn read_batch(file: Path) -> SavedBatch {
  bytes.try_decode<SavedBatch>(io.read(file)) else fail io.error(file, :invalid)
}

fn parcel_folder(of: Spool, job: JobId) -> Path { "{of.folder(:outbox)}/{job}" }
fn batch_folder(of: Spool, job: JobId) -> Path { "{parcel_folder(of, job)}/batches" }

fn letter_file(of: Spool, job: JobId, letter: Int) -> Path {
  "{parcel_folder(of, job)}/letter-{letter}"
}

fn batch_file(of: Spool, delivery: Delivery) -> Path {
  "{batch_folder(of, delivery.job)}/{delivery.number}"
}
