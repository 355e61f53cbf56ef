// The command line, the config and the exit codes. whole_program/ has the other tests of main.
import server/scenarios { CommandResult, Peers, run_command, write_file }
import ./test_helpers/machine { brake, with_worker, without_worker }
import ./test_helpers/recording_company { RecordingCompany, config }

with scenarios, Peers = RecordingCompany {}

test "a second worker, or one with a bad config, doesn't start" {
  with_worker(config(), () => {
    second = brake("run config.json")
    expect second.exit_code == 1 and second.stderr.contains("another worker")
    write_file("bad.json", config().replace(`"batch_size": 2`, `"batch_size": 0`))
    expect run_command("--spool other run bad.json").exit_code == 2
  })
}

test "a config whose URL has no scheme is refused with 2" {
  settings = `{"directory": "directory.example.com", "servers": {}, "moderator": "postmaster@co"}`
  without_worker(() => {
    write_file("config.json", settings)
    expect brake("run config.json")
      == CommandResult { exit_code: 2, stderr: "brake: the URL for directory isn't valid\n" }
  })
}

test "whichever setting is wrong, the worker names it and exits with 2" {
  without_worker(() => {
    settings = config().replace("\"batch_size", `"window_minutes": 60, "batch_size`)
    numbers = [
      "window_minutes", "batch_size", "small_audience", "max_deliveries", "max_combined_bytes",
    ]
    (name, start, damage) = if each(true, false) {
      (each(numbers), "", "-")
    } else {
      (each("directory", "east", "west", "moderator"), "\"", `\t`)
    }

    setting = "\"{name}\": {start}"
    write_file("config.json", settings.replace(setting, setting + damage))
    refused = brake("run config.json")
    expect refused.exit_code == 2 and refused.stderr.contains(name)
  })
}

// Expects that the worker won't start with these settings, and names the one that's wrong.
fn expect_refused(settings: Str, name: Str) {
  start = `{"directory": "https://directory.example.com", "moderator": "mod@co", `
  without_worker(() => {
    write_file("config.json", "{start}{settings}\}")
    refused = brake("run config.json")
    expect refused.exit_code == 2 and refused.stdout == "" and refused.stderr.contains(name)
  })
}

const one_server = `"servers": {"east": "https://east.example.com"}`

test "a negative small_audience is refused with 2" {
  expect_refused(one_server + `, "small_audience": -1`, "small_audience")
}

test "a window of more than a day is refused with 2" {
  expect_refused(one_server + `, "window_minutes": 1441`, "window_minutes")
}

test "a server whose URL has no scheme is refused with 2" {
  expect_refused(`"servers": {"east": "east.example.com"}`, "east")
}

test "the commands answer as they should when no worker has run" {
  news = "From: ann@co\nTo: all@co\nMessage-ID: <news@co>\n\nHello.\n"
  rest = "Subject: Re: Lunch\nMessage-ID: <r4@co>\nReferences: <oops@co>\n\nPlease remove me.\n"
  without_worker(() => {
    write_file("mail/held/.keep", "")
    write_file("mail/inbox/news", news)
    expect brake("held") == CommandResult {}

    write_file("mail/held/abc/def", "From: cy@co\nTo: all@co\nBcc: gus@co,\n hal@co\n{rest}")
    expect brake("show abc def") == CommandResult { stdout: "From: cy@co\nTo: all@co\n{rest}" }

    write_file("mail/threads/.keep", "")
    refused = brake("release abc --all --combine")
    expect refused.exit_code == 1 and refused.stdout == "" and refused.stderr.contains("thread")

    write_file(
      "config.json",
      `{"directory": "https://directory.example.com", "servers": {"east": "https://east.example.com"}}`,
    )
    started = brake("run config.json")
    expect started.exit_code == 2 and started.stdout == "" and started.stderr.contains("moderator")
  })
}

fn with_empty_spool(scene: fn()) {
  without_worker(() => {
    for folder in ["threads", "held"] { write_file("mail/{folder}/.keep", "") }
    scene()
  })
}

test "a thread that isn't known exits with 1" {
  with_empty_spool(() => {
    filters = "--automatic --from Ann@Co --saying mug --saying cup"
    expect brake(each("held abc", "release abc {filters} --combine", "discard abc {filters}"))
      == CommandResult { exit_code: 1, stderr: "brake: there's no thread abc\n" }
  })
}

test "a filter that has no thread, has a blank text or comes with --all exits with 2" {
  with_empty_spool(() => {
    for command in [
      "held --automatic",
      "release --automatic",
      "release abc --all --automatic",
      "discard abc --saying mug --saying ' '",
      "held --from ''",
      "held --saying mug",
      "held abc --saying ' \t'",
    ] {
      expect brake(command).exit_code == 2 and brake(command).stdout == ""
    }
  })
}

test "a filter that has no thread says so" {
  with_empty_spool(() => {
    refused = brake("held --automatic")
    expect refused.exit_code == 2 and refused.stdout == "" and refused.stderr.contains("thread")
  })
}

test "a thread's id can't lead to a message that isn't held" {
  with_empty_spool(() => {
    write_file("mail/queue/def", "From: cy@co\nTo: all@co\nMessage-ID: <r4@co>\n\nNot held.\n")
    refused = brake("show ../queue def")
    expect refused.exit_code == 2 and refused.stdout == ""
  })
}
