// These tests stop the real main partway through a release, and start it again.
import bytes { Bytes }
import io
import server/scenarios { Peers, becomes_true, main_host, wait, write_file }
import ./corporation { Corporation }
import ./delays { reach, reply, send }
import ./ledger
import ./releases { names_in, reaches, release_all, with_holds }

with scenarios, Peers = Corporation {}

const thread = ledger.fingerprint("of-storm@co")

// A release waits for the threads' lock, so the directory answers any other mail first.
fn start_with_release_delayed() {
  main_host().run_function(() => {
    _lock = io.lock("mail/threads/") catch e { panic("{e}") }
    main_host().start()
    wait(300ms)
  })
}

// A job that a save was cut short for leaves a hidden file, which isn't one.
fn is_idle() -> Bool {
  names_in(:releases).all(name => name.starts_with(".")) and names_in(:outbox).is_empty()
}

// Leaves the worker stopped, with a release of five replies that it has yet to take up. Returns
// the names of the parts that dividing it would make.
fn queue_release_of_five() -> List<Text> {
  for n in 0..5 { reply("r{n}", "of-storm", ["all@co"]) }
  wait(1s)
  main_host().kill()
  release_all()
  [job] = names_in(:releases) else panic("there's one release")
  replies =
    main_host().run_function(() => io.list_names("mail/held/{thread}") catch e { panic("{e}") })
  replies.map(each => "{job}{each}")
}

// A part as it was saved by the first version that divided a release.
data EarlierPart is Bytes { thread: Text, is_combined: Bool = false, only_reply: Text? }

fn write_part(name: Str) {
  part = EarlierPart { thread, only_reply: name[name.size / 2..] }
  write_file("mail/releases/{name}", bytes.encode(part))
}

test "a release that an earlier version had begun to divide goes out once, after other mail" {
  with_holds(() => {
    for part in queue_release_of_five().first_items(each(2, 5)) { write_part(part) }
    send("news", ["all@co"])
    start_with_release_delayed()
    expect becomes_true(5s, () => is_idle())
    expect reaches(5) == [100, 100, 100, 100, 100] and reach("news") == 100
  })
}
