// brake --spool FOLDER COMMAND
import cli
import io
import settings
import sockets
import tasks
import ./config { Config }
import ./spool { Spool }
import ./worker

// Delivers mail to nested lists, and holds runaway reply-all threads for a moderator.
data Options {
  spool: cli.File,  // the folder that holds the mail
  command: Command,
}

type Command =
  | run(config: cli.File)  // deliver what arrives in FOLDER/inbox, until stopped

Options is cli.Cli { spool as "--spool FOLDER", command as "COMMAND" }

fn load_config() -> Config {
  settings.load(() => {
    :run(file) = cli.given<Options>().command else panic("only run reads the config")
    settings.read_json<Config>(file.path())
  })
}

fn run_worker(mail: Spool) -> u8 {
  loaded = load_config() catch e { return io.report(2, "brake: {e}") }
  (exit_code, _) = sockets.until_signal([:int, :term], 5s, () => {
    // A signal cancels the work wherever it is. That's as safe as a crash, and isn't a failure.
    worker.run(mail, loaded) catch e {
      if not tasks.is_canceled() { return io.report(1, "brake: {e}") }
    }

    u8(0)
  })

  exit_code
}

fn main() -> u8 {
  options = cli.read<Options>("brake") catch e { return cli.report(e) }
  mail = Spool.new(options.spool.path())
  match options.command {
    :run(_) => run_worker(mail)
  }
}
