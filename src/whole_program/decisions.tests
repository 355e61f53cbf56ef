// These tests run the real main while a moderator releases and discards held replies.
import tasks
import server/scenarios {
  CommandResult, Peers, becomes_true, main_host, read_file, run_command, wait,
}
import ../test_helpers/machine {
  brake, files_in, is_idle, names_in, restart, thread_of, with_worker,
}
import ../test_helpers/recording_company { RecordingCompany, arrives, config, readers }
import ../test_helpers/small_storm { answer, everyone, hold_two, reply_all, start_storm }

with scenarios, Peers = RecordingCompany {}

test "a moderator reads, releases and discards replies, and then reopens the thread" {
  with_worker(config(), () => {
    (thread, third, fourth) = hold_two()
    shown = brake("show {thread} {third}").stdout
    expect shown.contains("[third]") and not shown.contains("gus")

    expect brake("release {thread} {third}") == CommandResult { stdout: "released 1 reply\n" }
    expect arrives("third", "{everyone} gus")
    expect brake("discard {thread} --all") == CommandResult { stdout: "discarded 1 reply\n" }
    for reply in [third, fourth] { expect brake("release {thread} {reply}").exit_code == 1 }
    expect brake("held").stdout == "thread {thread}: held, 0 waiting\n"

    expect brake("reopen {thread}").exit_code == 0 and brake("held").stdout == ""
    reply_all("fifth", "cy")
    expect arrives("fifth", everyone) and readers("fourth") == "hal"
  })
}

test "replies that still wait in a reopened thread are listed, and go singly unless they're combined" {
  with_worker(config(), () => {
    (thread, _, _) = hold_two()
    expect brake("reopen {thread}").stdout == "reopened, with 2 still waiting\n"
    expect brake("held").stdout.starts_with("thread {thread}: open, 2 waiting\n")

    before = Peers.letters.size
    expect brake("release {thread} --all").exit_code == 0
    expect arrives("third", "{everyone} gus") and arrives("fourth", "cy di ed flo hal")
    expect Peers.letters.size == before + 7 + 4
  })
}

test "a moderator's mistakes change nothing" {
  with_worker(config(), () => {
    (thread, third, _) = hold_two()
    expect brake("release {thread}").exit_code == 2
    expect brake("discard {thread} {third} --all").exit_code == 2
    expect brake("show ../queue {third}").exit_code == 2
    expect brake("reopen abc").stderr == "brake: there's no thread abc\n"
    expect brake("show {thread} abc").exit_code == 1
    expect brake("discard {thread} {third} abc").stderr
      == "brake: reply abc isn't waiting in that thread\n"
    expect brake("held").stdout.contains("2 waiting")
    expect run_command("--spool typo held").exit_code == 1
  })
}

test "of several moderators at once, one decides a reply, and a new reply isn't lost" {
  with_worker(config(), () => {
    (thread, third, _) = hold_two()
    reply_all("fifth", "ed")
    commands = ["release", "discard", "release"]
    codes = simulate(
      only: [],
      () => tasks.map(commands, command => brake("{command} {thread} {third}").exit_code),
    )
    expect becomes_true(1m, () => is_idle())
    expect codes.sorted() == [0, 1, 1] and brake("held").stdout.contains("2 waiting")
    expect readers("third") == if codes[1] == 0 { "" } else { "{everyone} gus" }
  })
}

test "whatever fails, a released reply goes out once" {
  with_worker(config(), () => {
    (thread, _, _) = hold_two()
    simulate(() => {
      _ = brake("release {thread} {each("--all", "--all --combine")}")
      wait(1s)
    })

    main_host().power_loss()
    main_host().start()
    expect brake("release {thread} --all").exit_code == 0
    expect becomes_true(6m, () => files_in("releases") + files_in("outbox") == 0)
    expect readers("third") == "{everyone} gus" and readers("fourth") == "cy di ed flo hal"
  })
}

test "a released reply whose list has been emptied is set aside" {
  with_worker(config(), () => {
    start_storm()
    answer("third", "oops", "legal")
    Peers.lists["legal@co"] = []
    restart()
    expect brake("release {thread_of("oops")} --all").exit_code == 0
    expect becomes_true(5s, () => files_in("releases") == 0) and files_in("rejected") == 1
  })
}

test "whatever becomes of a list, each released reply is either delivered or kept" {
  with_worker(config(), () => {
    (thread, _, _) = hold_two()
    answer("fifth", "oops", "legal")
    answer("sixth", "oops", "all")
    list = each("legal@co", "all@co", "eng@co")
    if each(true, false) { Peers.lists[list] = [] } else { _ = Peers.lists.swap_remove(list) }
    restart()
    expect brake("release {thread} {each("--all", "--all --combine")}").exit_code == 0
    expect becomes_true(5s, () => files_in("releases") + files_in("outbox") == 0)

    kept = names_in("rejected").map(name => read_file("mail/rejected/{name}") else "").join("")
    for id in ["third", "fourth", "fifth", "sixth"] {
      expect kept.contains("[{id}]") == (readers(id) == "")
    }
  })
}
