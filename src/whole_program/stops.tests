// These tests stop the real main partway through a release, and start it again.
import bytes { Bytes }
import io
import server/scenarios { Peers, becomes_true, main_host, wait, write_file }
import ../test_helpers/faulty_company {
  FaultyCompany, people, reach, reaches, release_all, reply, send, trouble, with_holds,
}
import ../test_helpers/machine { is_idle, names_in, restart, thread_of }

with scenarios, Peers = FaultyCompany {}

const thread = thread_of("of-storm")

// Other mail to all@co may arrive while the worker is down. The directory answers it before or
// after the release is taken up.
type OtherMail = absent | answered_first | answered_later

fn start_with(other_mail: OtherMail, id: Str = "news") {
  if other_mail is not :absent { send(id, ["all@co"] + people(0, 5)) }
  Peers.lookup_time = if other_mail is :answered_later { 200ms } else { 0s }
  if other_mail is not :answered_first { return main_host().start() }

  // A release waits for this lock, and a lookup doesn't.
  main_host().run_function(() => {
    _lock = io.lock("mail/threads/") catch e { panic("{e}") }
    main_host().start()
    wait(300ms)
  })
}

type Stop = kill | sigterm | power_cut | failing_disk

// Calls `begin`, and stops the worker once it has made this many changes to the disk. A signal
// comes after about as long.
fn stop_after(changes: Int, stop: Stop, begin: fn()) {
  // The disk goes dead at that point. For a kill, it's then put back just as it was.
  main_host().edit_disk((edit disk) => {
    if stop is :kill { disk.snapshot_at = changes }
    if stop is :kill | :power_cut { disk.power_loss_after = changes }
    if stop is :failing_disk { disk.failing_changes = [changes] }
  })

  begin()
  wait(if stop is :sigterm { 4ms * changes } else { 1s })
  if stop is :sigterm { main_host().send_sigterm() } else { main_host().kill() }

  // Any later code is from a restart on the dead disk, where even the config can't be read.
  if main_host().take_service_exit_codes().first() is some(code) {
    expect code == if stop is :sigterm { 0 } else { 1 }
  }

  main_host().edit_disk((edit disk) => {
    if stop is :kill { disk = disk.at_snapshot() }
    if stop is :power_cut { disk.restart(changes) }  // That seed chooses what's lost.
    (disk.snapshot_at, disk.power_loss_after, disk.failing_changes) = (-1, -1, [])
  })
}

// What a held reply is to, besides all@co. A person who's named gets it when it's held. bad@co gets
// a 500 from the release on.
type AlsoTo = nobody | person | bad_list

// Leaves the worker running, with nothing in its cache.
fn hold(replies: [AlsoTo]) {
  Peers.lists["bad@co"] = people(0, 5)
  for n, also_to in replies {
    reply("r{n}", "of-storm", match also_to {
      :nobody => ["all@co"]
      :person => ["all@co", "p{n}@co"]
      :bad_list => ["all@co", "bad@co"]
    })
  }

  wait(1s)
  restart()
  trouble(["bad@co"], :broken)
}

fn release(is_combined: Bool) {
  release_all("of-storm", if is_combined { "--combine" } else { "" })
}

// The server fails the test if anyone gets a second copy.
fn expect_each_once(replies: [AlsoTo], is_combined: Bool = false) {
  if replies.has(:bad_list) {
    early = replies.map(also_to => match also_to {
      :person if is_combined => 1
      :nobody | :person if not is_combined => 100
      else => 0
    })

    expect becomes_true(4s, () => reaches(replies.size) == early)
    Peers.troubles.clear()
  }

  expect becomes_true(10s, () => is_idle())
  expect reaches(replies.size).all(count => count == 100)
}

// When and how the worker is stopped, and what it finds when it starts again.
data Interruption { changes: Changes, stop: Stop, other_mail: OtherMail }
type Changes = Int where 1 <= it <= 210  // enough for five replies and other mail

fn release_through(interruptions: [Interruption], replies: [AlsoTo], is_combined: Bool = false) {
  with_holds(() => {
    hold(replies)
    release(is_combined)
    for n, next in interruptions {
      stop_after(next.changes, next.stop, () => {
        if n > 0 { start_with(interruptions[n - 1].other_mail, "news{n - 1}") }
      })
    }

    last = interruptions.size - 1
    start_with(interruptions[last].other_mail, "news{last}")
    expect_each_once(replies, is_combined)
    for n, past in interruptions {
      expect reach("news{n}") == if past.other_mail is :absent { 0 } else { 100 }
    }
  })
}

const five_plain: List<AlsoTo> = List.filled(5, :nobody)
const five_naming: List<AlsoTo> = List.filled(5, :person)

// Returns how many changes to the disk it takes to release and deliver these.
fn changes_for(replies: [AlsoTo], is_combined: Bool) -> Changes {
  if not is_combined { 165 } else if replies.has(:person) { 105 } else { 50 }
}

test "the tests below leave out no point of a release" {
  with_holds(() => {
    (replies, is_combined) = (each(five_plain, five_naming), each(false, true))
    hold(replies)
    release(is_combined)
    stop_after(changes_for(replies, is_combined), :kill, () => {})
    expect is_idle()
  })
}

fn try_every_stop(replies: [AlsoTo], is_combined: Bool = false) {
  interruption = Interruption {
    changes: each(1..=changes_for(replies, is_combined)),
    stop: each(Stop.kill, :power_cut),
    other_mail: each(OtherMail.all),
  }

  release_through([interruption], replies, is_combined)
}

test "wherever a release is stopped, everyone gets each reply once" {
  try_every_stop(five_plain, each(false, true))
}

test "wherever a release is stopped, only the reply whose list fails waits for it" {
  try_every_stop([:nobody, :nobody, :nobody, :nobody, :bad_list])
}

test "wherever a release is stopped, someone who got a reply by name doesn't get it again" {
  try_every_stop(five_naming, each(false, true))
}

test "wherever a release is stopped a second time, everyone gets each reply once" {
  // The first stop is partway through dividing it, or through its parcel if it's combined.
  first = Interruption { changes: 26, stop: :kill, other_mail: each(:answered_first, :absent) }
  is_combined = each(false, true)
  second = Interruption {
    changes: each(1..=changes_for(five_plain, is_combined) + 45),
    stop: each(Stop.kill, :power_cut),
    other_mail: :answered_first,
  }

  release_through([first, second], five_plain, is_combined)
}

type Interruptions = List<Interruption> where 1 <= it.size <= 4
type Replies = List<AlsoTo> where 1 <= it.size <= 5

test "however and however often a release is stopped, each reply arrives once, when its lists let it" (
  interruptions: Interruptions,
  replies: Replies,
  is_combined: Bool,
) {
  release_through(interruptions, replies, is_combined)
}

// Leaves the worker stopped, with a release of five replies that it has yet to take up. Returns
// the names of the parts that dividing it would make.
fn queue_release_of_five() -> List<Text> {
  for n in 0..5 { reply("r{n}", "of-storm", ["all@co"]) }
  wait(1s)
  main_host().kill()
  release_all("of-storm")
  [job] = names_in("releases") else panic("there's one release")
  names_in("held/{thread}").map(each => "{job}{each}")
}

// A part as it was saved by the first version that divided a release.
data EarlierPart is Bytes { thread: Text, is_combined: Bool = false, only_reply: Text? }

fn write_part(name: Str) {
  part = EarlierPart { thread, only_reply: name[name.size / 2..] }
  write_file("mail/releases/{name}", bytes.encode(part))
}

test "a release that an earlier version had begun to divide goes out once, after other mail" {
  with_holds(() => {
    for part in queue_release_of_five().first_items(each(2, 5)) { write_part(part) }
    start_with(:answered_first)
    expect becomes_true(5s, () => is_idle())
    expect reaches(5) == [100, 100, 100, 100, 100] and reach("news") == 100
  })
}

// Has the worker send the release as one parcel, and then stops it. An earlier version did that
// without removing the parts. The server either takes the parcel, or leaves it in the outbox.
fn send_whole(is_delivered: Bool) {
  if not is_delivered { Peers.jammed.add("p0@co") }
  start_with(:answered_first)
  wait(1s)
  main_host().kill()
  Peers.jammed.clear()
  expect names_in("releases").is_empty() and names_in("outbox").is_empty() == is_delivered
}

test "a part that a power cut left empty doesn't stop the worker, once its release has gone" {
  with_holds(() => {
    parts = queue_release_of_five()
    send_whole(is_delivered: true)
    write_file("mail/releases/{parts[0]}", "")
    start_with(:answered_later, "more")
    expect_each_once(five_plain)
    expect reach("more") == 100
  })
}

test "an earlier version's parts aren't sent as well as their release's parcel" {
  with_holds(() => {
    parts = queue_release_of_five()
    send_whole(is_delivered: false)
    for part in parts[..2] { write_part(part) }
    main_host().start()
    expect_each_once(five_plain)
  })
}

// What an earlier version left of one part. A power cut may empty it or leave zeros, and a kill may
// leave the draft of its parcel too.
type LeftPart = missing | empty | zeros | whole | begun

// How far the release itself had got.
type Progress = not_sent | in_outbox | delivered

test "whatever parts an earlier version left, everyone gets each reply once" (
  left: [LeftPart; 5],
  progress: Progress,
  other_mail: OtherMail,
  interruption: (Changes, Stop)?,
) {
  with_holds(() => {
    parts = queue_release_of_five()
    if progress is not :not_sent { send_whole(progress is :delivered) }
    for at, part in parts {
      match left[at] {
        :missing => {}
        :empty => write_file("mail/releases/{part}", "")
        :zeros => write_file("mail/releases/{part}", List.filled(56, u8(0)))
        // With its release gone, it looks like any other job. That's a copy that was queued twice.
        :whole | :begun if progress is :delivered => {}
        :whole | :begun => write_part(part)
      }

      if left[at] is :begun and progress is :in_outbox {
        write_file("mail/outbox/{part}/batches/1", "")
      }
    }

    if interruption is some((changes, stop)) {
      stop_after(changes, stop, () => start_with(:absent))
    }

    start_with(other_mail, "more")
    expect_each_once(five_plain)
  })
}
