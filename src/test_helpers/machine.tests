// Runs the real main on a simulated machine, with its spool in mail/. These helpers work with
// either company.
import io
import server/scenarios { CommandResult, main_host, run_command, wait, write_file }
import ../fingerprints
import ../main

with scenarios

// Runs a scene in which no worker has ever run.
pub fn without_worker(scene: fn()) { scenarios.run(main.main, autostart: false, scene: scene) }

pub fn with_worker(config: Str, scene: fn()) {
  scenarios.run(main.main, autostart: false, files: [("config.json", config)], () => {
    main_host().start_service("--spool mail run config.json")
    wait(1s)
    scene()
  })
}

// Kills the worker and starts another, which has yet to look anything up.
pub fn restart() {
  main_host().kill()
  main_host().start()
}

// Stops the worker by a signal, and starts another with this config.
pub fn restart_with(config: Str) {
  main_host().send_sigterm()
  write_file("config.json", config)
  main_host().start()
}

pub fn brake(arguments: Str) -> CommandResult { run_command("--spool mail {arguments}") }

// Runs a command that has to succeed, and returns what it prints.
pub fn output_of(arguments: Str) -> Text {
  done = brake(arguments)
  expect done.exit_code == 0 and done.stderr == ""
  done.stdout
}

// Returns what `show` prints for a held reply with this file.
pub fn shown(file: Str, options: Str = "") -> Text {
  write_file("mail/held/abc/def", file)
  output_of("show abc def {options}")
}

// Puts a message in the inbox. Its text is its id in square brackets.
pub fn post(id: Str, from: Str, fields: Str) {
  message = "From: {from}@co\nMessage-ID: <{id}@co>\nSubject: Lunch\n{fields}\n\n[{id}]\n"
  write_file("mail/inbox/{id}", message)
}

// Returns the id of the thread that begins with this message.
pub fn thread_of(first: Str) -> Text { fingerprints.of("{first}@co") }

// A save that's killed may leave a hidden temporary file, which doesn't count.
pub fn names_in(folder: Str) -> List<Text> {
  names =
    main_host().run_function(() => io.list_names(folder_path(folder)) catch e { panic("{e}") })
  names.filter(name => not name.ends_with(".saving~"))
}

fn folder_path(folder: Str) -> Path {
  top: Path = "mail"
  top.inside(folder) else panic("it's in the spool")
}

pub fn files_in(folder: Str) -> Int { names_in(folder).size }

// Whether the worker has nothing left to sort or to send.
pub fn is_idle() -> Bool {
  ["inbox", "queue", "releases", "alerts", "outbox"].all(folder => files_in(folder) == 0)
}
