import system { FakeDisk }
import ./messages

with Fs, Disk, FileInfo, FileControl = FakeDisk.new()

const raw = "From: ann@co\r\nTo: all@co\r\nMessage-ID: <1@co>\r\n\r\nHello"

fn spool_with_job() -> Spool {
  mail = Spool.new("mail")
  _lock = mail.take_over()
  for name in ["hello", ".partial", "partial~"] { io.save("mail/inbox/{name}", raw) }
  expect mail.arrivals() == ["hello"]
  expect mail.accept("hello", "a1") and not mail.accept("hello", "a2")
  mail
}

fn draft(mail: Spool) -> Draft {
  var started = Draft.new(mail, "a1")
  batches = [
    Batch { server: "east", recipients: ["bo@co"] },
    Batch { server: "west", recipients: ["cy@co"] },
  ]
  started.add(messages.parse(mail.read_message("a1")).content, batches, true)
  started
}

test "a draft is thrown away after a crash, and its job is kept" {
  mail = spool_with_job()
  _ = draft(mail)
  expect recover(mail).is_empty() and mail.ids(:queue) == ["a1"]
}

test "a job that begins its parcel again keeps no batch from its earlier draft" {
  mail = spool_with_job()
  _ = draft(mail)
  var second = Draft.new(mail, "a1")
  content = messages.parse(raw).content
  second.add(content, [Batch { server: "west", recipients: ["cy@co"] }], true)
  deliveries = second.commit()
  expect deliveries.size == 1 and recover(mail) == deliveries
}

test "a committed parcel outlasts a power failure, and goes with its last batch" (lost: u8) {
  mail = spool_with_job()
  deliveries = draft(mail).commit()
  Disk.restart(Int(lost))
  expect recover(mail) == deliveries and mail.ids(:queue).is_empty()

  remove(mail, deliveries[0])
  expect recover(mail) == deliveries[1..]
  expect load(mail, deliveries[1]) == Shipment { recipients: ["cy@co"], message: raw.bytes }
  remove(mail, deliveries[1])
  expect io.list_names("mail/outbox").is_empty()
}

test "a hold's batch is of that kind whatever its size, and each keeps its kind after a restart" {
  (is_for_hold, is_small, kind) = each(
    (false, true, MailKind.small),
    (false, false, MailKind.broad),
    (true, each(true, false), MailKind.hold),
  )
  mail = spool_with_job()
  var started = Draft.new(mail, "a1")
  started.is_for_hold = is_for_hold
  started.add(
    messages.parse(raw).content,
    [Batch { server: "east", recipients: ["bo@co"] }],
    is_small,
  )
  deliveries = started.commit()
  expect deliveries[0].kind == kind and recover(mail) == deliveries
}

fn spool_with_pair() -> (Spool, Delivery) {
  mail = spool_with_job()
  var started = Draft.new(mail, "a1")
  pair = Batch { server: "east", recipients: ["bo@co", "cy@co"] }
  started.add(messages.parse(raw).content, [pair], true)
  (mail, started.commit()[0])
}

test "a batch's halves are thrown away after a crash, unless the batch had been removed" {
  (mail, whole) = spool_with_pair()
  _ = split(mail, whole)
  expect recover(mail) == [whole] and io.list_names("mail/outbox/a1/batches") == ["1"]

  halves = split(mail, whole)
  remove(mail, whole)
  expect recover(mail) == halves and halves.map(half => half.key()) == ["a1-1a", "a1-1b"]
}

test "a batch doesn't come back once its halves may have been sent" (lost: u8) {
  (mail, whole) = spool_with_pair()
  halves = split(mail, whole)
  io.remove(batch_file(mail, whole), durable: false)  // The worker was killed before its sync.
  expect recover(mail) == halves
  Disk.restart(Int(lost))
  expect recover(mail) == halves
}

test "a batch that asks for no reply, or for one that its letter lacks, is a damaged spool" {
  mail = spool_with_job()
  var started = Draft.new(mail, "a1")
  letter = started.enclose([Enclosure.of(messages.parse(raw))])
  head = Letterhead { moderator: "postmaster@co", id: "a1", date: Moment.epoch() }
  (first, end) = each((0, 0), (1, 0), (-1, 1), (0, 2), (0, Int.max_value()))
  replies: List<Run> = if each(true, false) { [] } else { [Run { first, end }] }
  batches = [Batch { server: "east", recipients: ["bo@co"] }]
  started.add_batches(letter, Combination { head, replies }, batches, true)
  expect load(mail, started.commit()[0]) fails io.Error { reason: :invalid, .. }
}
