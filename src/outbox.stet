// The mail that's waiting for its mailbox servers. Each job leaves one parcel, which is a folder
// with its letters and a file for each batch. A batch's file is removed once it's delivered.
//
// A batch may be split into halves, which are batches too. They're drafts until its own file is
// removed, so after a crash either it's sent again or they are, but never both.
//
// Each person may need a different combined message, so those aren't saved. Their replies are, in
// one letter's file, and a batch's message is made from that each time that it's sent.
import bytes { Bytes }
import file_changes
import io
import json { Json }
import ./addresses { Address }
import ./batches { Batch }
import ./letters { Enclosure, Letterhead }
import ./messages { Content }
import ./runs { Run }
import ./spool { JobId, Spool }

// Each kind has a lane of its own at each server.
pub type MailKind =
  | small
  | broad
  | hold  // a held reply's explanation, or its copy for named people

// One batch in a parcel, without its recipients, which stay on the disk until they're needed.
pub data Delivery {
  job: JobId,
  number: Int,
  server: Text,
  kind: MailKind,
  halves: Text = "",  // Which half it was at each split, so "ab" is the second of the first.
}

// This is the same at every try, so that a server can drop a repeat.
pub fn Delivery.key(self) -> Text { "{@job}-{@number}{@halves}" }

// Returns the batch that this is a half of.
fn Delivery.parent(self) -> Delivery? {
  var parent = copy self
  _ = try parent.halves.pop()
  parent
}

// A Delivery as a batch's file has it. Spools already have its kind as these two flags.
data Label {
  job: JobId,
  number: Int,
  server: Text,
  is_small: Bool,
  halves: Text = "",
  is_for_hold: Bool = false,
}

fn Label.kind(self) -> MailKind {
  if @is_for_hold { :hold } else if @is_small { :small } else { :broad }
}

data SavedBatch {
  label: Label,
  letter: Int,
  recipients: List<Address>,
  combination: Combination? = none,  // If it has one, its letter's file holds Enclosures.
}

SavedBatch is Bytes {
  is_saved = true
  label as "delivery"
}

fn SavedBatch.delivery(self) -> Delivery {
  Label { job, number, server, halves, .. } = @label
  Delivery { job, number, server, kind: @label.kind(), halves }
}

// A combined message, as the positions of its replies.
pub data Combination { head: Letterhead, replies: List<Run> }

data Enclosures { replies: List<Enclosure> }
Enclosures is Bytes { is_saved = true }

pub type Draft {
  spool: Spool,
  job: JobId,
  pub is_for_hold: Bool = false,
  letter_count: Int = 0,
  deliveries: List<Delivery> = [],
  unsynced: List<Path> = [],
}

// Starts a job's parcel, in place of any draft that an earlier try left.
pub fn Draft.new(spool: Spool, job: JobId) -> Draft {
  io.remove_tree(parcel_folder(spool, job))
  Draft { spool, job }
}

pub fn Draft.add(edit self, content: Content, batches: [Batch], is_small: Bool) {
  letter = @save_letter(content.bytes())
  @add_batches(letter, none, batches, is_small)
}

// Saves the replies for some combined messages, and returns the number of their letter.
pub fn Draft.enclose(edit self, replies: [Enclosure]) -> Int {
  @save_letter(bytes.encode(Enclosures { replies }))
}

fn Draft.save_letter(edit self, contents: [u8]) -> Int {
  if @letter_count == 0 { io.make_folders(batch_folder(@spool, @job)) }
  @letter_count += 1
  @save(letter_file(@spool, @job, @letter_count), contents)
  @letter_count
}

pub fn Draft.add_batches(
  edit self,
  letter: Int,
  combination: Combination?,
  batches: [Batch],
  is_small: Bool,
) {
  for batch in batches {
    label = Label {
      job: @job,
      number: @deliveries.size + 1,
      server: batch.server,
      is_small,
      is_for_hold: @is_for_hold,
    }

    saved = SavedBatch {
      label,
      letter,
      recipients: batch.recipients,
      combination: copy combination,
    }

    delivery = saved.delivery()
    @save(batch_file(@spool, delivery), bytes.encode(saved))
    @deliveries.push(delivery)
  }
}

fn Draft.save(edit self, file: Path, contents: [u8]) {
  io.save(file, contents, durable: false)
  @unsynced.push(file)
}

// Finishes the job, and returns the batches that may now be sent.
pub fn Draft.commit(take self) -> List<Delivery> {
  // The job's file is only removed once all that was written for it is safe from a power failure.
  claim before Spool.finish_job(_, _) {
    old @letter_count <= 0 or any io.sync_all(synced) returned _ {
      every file in old @unsynced { synced.has(file) }
    }
  }

  claim if succeeds { Spool.finish_job(_, old @job) returned _ }

  if @letter_count > 0 {
    io.sync_all(@unsynced + [batch_folder(@spool, @job), parcel_folder(@spool, @job)])
  }

  @spool.finish_job(@job)
  take @deliveries
}

// Returns the batches that an earlier run left. Call it before any job starts.
pub fn recover(from: Spool) -> List<Delivery> {
  var deliveries = List<Delivery>()
  for job in from.ids(:outbox) {
    folder = batch_folder(from, job)
    names = io.list_names(folder) catch io.Error { reason: :missing, .. } { [] }
    if from.has_job(job) or names.is_empty() {
      io.remove_tree(parcel_folder(from, job))
      continue
    }

    // A split may have been cut short. Once a half is sent, no power failure may undo that split.
    _ = file_changes.remove_temps(folder)
    io.sync(folder)
    for name in io.list_names(folder) {
      batch = read_batch("{folder}/{name}")
      if is_left_over(from, batch) {
        remove(from, batch.delivery())
      } else {
        deliveries.push(batch.delivery())
      }
    }
  }

  deliveries
}

// Whether a batch is a half that's still a draft, or has already been given up.
fn is_left_over(from: Spool, batch: SavedBatch) -> Bool {
  delivery = batch.delivery()
  (delivery.parent() is some(parent) and io.exists(batch_file(from, parent)))
    or Set.of(given_up(from, delivery)).has_any(Set.of(batch.recipients))
}

pub data Shipment { recipients: List<Address>, message: List<u8> }
pub Shipment is Json { is_saved = true }

pub fn load(from: Spool, delivery: Delivery) -> Shipment {
  batch = read_batch(batch_file(from, delivery))
  file = letter_file(from, delivery.job, batch.letter)
  message = if batch.combination is some(combination) {
    letters.combined(combination.head, read_enclosures(file, combination.replies)).bytes()
  } else {
    io.read(file)
  }

  Shipment { recipients: batch.recipients, message }
}

fn read_enclosures(file: Path, chosen: [Run]) -> List<Enclosure> {
  saved = bytes.try_decode<Enclosures>(io.read(file)) else fail io.error(file, :invalid)
  is_sound = chosen.all(run => 0 <= run.first < run.end <= saved.replies.size)
  if chosen.is_empty() or not is_sound { fail io.error(file, :invalid) }
  runs.numbers_in(chosen).map(number => saved.replies[number])
}

// Saves the halves of a batch. They may be sent once it has been removed.
pub fn split(from: Spool, delivery: Delivery) -> List<Delivery> {
  // The halves that it returns are those of this batch, and are safe from a power failure.
  claim if succeeds {
    any read_batch(file) returned batch {
      file == batch_file(from, delivery)
        and result == batch.halves().map(half => half.delivery())
        and every half in batch.halves() {
          io.save(batch_file(from, half.delivery()), bytes.encode(half), true) returned _
        }
    }
  }

  halves = read_batch(batch_file(from, delivery)).halves()
  for half in halves {
    io.save(batch_file(from, half.delivery()), bytes.encode(half))
  }

  halves.map(half => half.delivery())
}

fn SavedBatch.halves(self) -> List<SavedBatch> {
  // Each person is in one half, and gets the same letter at the same server.
  claim result is [first, second]
    and first.recipients + second.recipients == @recipients
    and 0 <= second.recipients.size - first.recipients.size <= 1
    and first.delivery() != second.delivery()
  claim every half in result {
    half.letter == @letter
      and half.combination == @combination
      and half.label == Label { ..@label, halves: half.label.halves }
      and half.delivery() != @delivery()
  }

  middle = @recipients.size / 2
  [@half("a", @recipients[..middle]), @half("b", @recipients[middle..])]
}

fn SavedBatch.half(self, which: Str, recipients: [Address]) -> SavedBatch {
  SavedBatch { ..self, label: Label { ..@label, halves: @label.halves + which }, recipients }
}

// Keeps a shipment in refused/. All the parts of a batch share one file there, with one copy of the
// message. They're in one line of their lane, so no two are given up at once.
pub fn give_up(from: Spool, delivery: Delivery, shipment: Shipment) {
  // The copy is whole, and shows just these people and those who were given up before.
  claim if succeeds {
    any given_up(_, asked) returned earlier {
      whole = Shipment { ..shipment, recipients: earlier + shipment.recipients }
      asked == delivery
        and io.save(refused_file(from, delivery), json.encode(whole).bytes, true) returned _
    }
  }

  recipients = given_up(from, delivery) + shipment.recipients
  io.save(refused_file(from, delivery), json.encode(Shipment { ..shipment, recipients }))
}

// Returns the people who have been given up, from any part of this delivery's original batch.
fn given_up(from: Spool, delivery: Delivery) -> List<Address> {
  file = refused_file(from, delivery)
  saved = io.read_text(file) catch io.Error { reason: :missing, .. } { return [] }
  (json.try_decode<Shipment>(saved) else fail io.error(file, :invalid)).recipients
}

pub fn remove(from: Spool, delivery: Delivery) {
  io.remove(batch_file(from, delivery))
  if io.remove_folder_if_empty(batch_folder(from, delivery.job)) {
    io.remove_tree(parcel_folder(from, delivery.job), durable: false)
  }
}

fn read_batch(file: Path) -> SavedBatch {
  bytes.try_decode<SavedBatch>(io.read(file)) else fail io.error(file, :invalid)
}

fn parcel_folder(of: Spool, job: JobId) -> Path { "{of.folder(:outbox)}/{job}" }
fn batch_folder(of: Spool, job: JobId) -> Path { "{parcel_folder(of, job)}/batches" }

fn letter_file(of: Spool, job: JobId, letter: Int) -> Path {
  "{parcel_folder(of, job)}/letter-{letter}"
}

fn batch_file(of: Spool, delivery: Delivery) -> Path {
  "{batch_folder(of, delivery.job)}/{delivery.number}{delivery.halves}"
}

fn refused_file(of: Spool, delivery: Delivery) -> Path {
  "{of.folder(:refused)}/{delivery.job}-{delivery.number}"
}
