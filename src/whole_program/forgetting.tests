// These tests run the real main for over a week, and see what its sweep forgets.
import server/scenarios { Peers, main_host, wait }
import ../test_helpers/machine { brake, files_in, post, with_worker }
import ../test_helpers/recording_company { RecordingCompany, arrives, config, readers }
import ../test_helpers/small_storm { answer, everyone, hold_two }

with scenarios, Peers = RecordingCompany {}

test "a thread is forgotten after a week, unless a reply is still waiting" {
  with_worker(config(), () => {
    (thread, third, fourth) = hold_two()
    post("news", "ann", "To: bo@co")
    expect arrives("news", "bo") and brake("discard {thread} {third}").exit_code == 0
    main_host().move_clock(24h * 6)
    wait(11m, jumps: 10)
    expect files_in("threads") == 2 and files_in("links") == 6 and files_in("held/{thread}") == 2

    wait(25h, jumps: 10)
    expect files_in("threads") == 1 and files_in("links") == 6 and files_in("held/{thread}") == 1
    expect brake("release {thread} {fourth}").exit_code == 0
    expect arrives("fourth", "cy di ed flo hal")

    wait(25h, jumps: 10)
    expect files_in("threads") == 0 and files_in("links") == 0 and files_in("held") == 0
  })
}

test "a hold lapses after a quiet week with nothing waiting" {
  with_worker(config(), () => {
    (days, reached) = each((6, ""), (8, everyone))
    (thread, _, _) = hold_two()
    expect brake("discard {thread} --all").exit_code == 0
    main_host().move_clock(24h * days)
    wait(11m, jumps: 10)
    answer("late", "oops", "all")
    expect readers("late") == reached
  })
}

test "a hold that's over a week old still covers a reply that names only its parent" {
  with_worker(config(), () => {
    (thread, third, _) = hold_two()
    main_host().move_clock(24h * 8)
    wait(11m, jumps: 10)
    expect brake("release {thread} {third}").exit_code == 0 and arrives("third", "{everyone} gus")
    answer("late", each("third", "second"), "all")
    expect readers("late") == "" and brake("held").stdout.contains("2 waiting")
  })
}

test "a hold that's over a week old still covers the replies below one that came before its parent" {
  with_worker(config(), () => {
    _ = hold_two()
    answer("child", "parent", "ann")
    answer("parent", "oops", "ann")
    main_host().move_clock(24h * 8)
    wait(11m, jumps: 10)
    answer("late", "child", "all")
    expect readers("late") == "" and brake("held").stdout.contains("3 waiting")
  })
}
