// brake --spool FOLDER COMMAND
import cli
import io
import semaphore { Semaphore }
import settings
import sockets
import tasks
import ./config { Config }
import ./filters { Filter }
import ./ledger/ledger { LockQueue }
import ./ledger/releases { Release }
import ./moderator { Choice }
import ./spool { JobId, Spool, ThreadId }
import ./words
import ./worker

// Delivers mail to nested lists, and holds runaway reply-all threads for a moderator.
data Options {
  spool: cli.File,  // the folder that holds the mail
  command: Command,
}
  where not command.filters_no_thread(), "a filter needs a thread",
    command.chooses_in_one_way(),
    "name some replies, give --all or give filters, but only one of those"

type Command =
  | run(config: cli.File)  // deliver what arrives in FOLDER/inbox, until stopped
  | held(thread: ThreadId?, FilterOptions)  // list the held threads, or one in more detail
  | show(thread: ThreadId, reply: JobId, ShowOptions)  // print a held reply
  | release(thread: ThreadId, ReleaseOptions, FilterOptions)  // send waiting replies
  | discard(thread: ThreadId, DiscardOptions, FilterOptions)  // drop waiting replies
  | reopen(thread: ThreadId)  // let a thread's new replies through again

data FilterOptions {
  automatic: Bool,  // only automatic replies
  from: Text?,      // only the replies of this sender
  // only the replies whose own words contain this, or any one of several
  saying: List<cli.AnyText>,
} where saying.all(phrase => not words.tidy(phrase.text()).is_empty()), "--saying can't be blank"

data ShowOptions {
  words: Bool,  // print only its own words, as one line
}

data ReleaseOptions {
  replies: List<JobId>,
  all: Bool,      // every reply that's waiting
  combine: Bool,  // send them as one message
}

data DiscardOptions {
  replies: List<JobId>,
  all: Bool,  // every reply that's waiting
}

Options is cli.Cli { spool as "--spool FOLDER", command as "COMMAND" }
FilterOptions is cli.Cli { from as "--from ADDRESS", saying as "--saying TEXT" }
ReleaseOptions is cli.Cli { replies as "REPLY" }
DiscardOptions is cli.Cli { replies as "REPLY" }

fn Command.filters_no_thread(self) -> Bool {
  self is :held(none, given) and not given.filter().is_empty()
}

fn Command.chooses_in_one_way(self) -> Bool {
  match self {
    :release(_, chosen, given) => is_one_way(chosen.all, chosen.replies, given.filter())
    :discard(_, chosen, given) => is_one_way(chosen.all, chosen.replies, given.filter())
    else => true
  }
}

fn is_one_way(all: Bool, replies: [JobId], filter: Filter) -> Bool {
  [all, not replies.is_empty(), not filter.is_empty()].count(is_given => is_given) == 1
}

fn FilterOptions.filter(self) -> Filter {
  Filter { only_automatic: @automatic, from: @from, saying: @saying.map(phrase => phrase.text()) }
}

fn choose(mail: Spool, thread: ThreadId, all: Bool, replies: [JobId], filter: Filter) -> Choice {
  if not filter.is_empty() { return moderator.find(mail, thread, filter) }
  if all { :all } else { :only(replies) }
}

fn load_config() -> Config {
  settings.load(() => {
    :run(file) = cli.given<Options>().command else panic("only run reads the config")
    settings.read_json<Config>(file.path())
  })
}

fn run_worker(mail: Spool) -> u8 {
  loaded = load_config() catch e { return io.report(2, "brake: {e}") }
  sites = loaded.sites() catch e { return io.report(2, "brake: {e}") }
  (exit_code, _) = sockets.until_signal([:int, :term], 5s, () => {
    // A signal cancels the work wherever it is. That's as safe as a crash, and isn't a failure.
    worker.run(mail, loaded, sites) catch e {
      if not tasks.is_canceled() { return io.report(1, "brake: {e}") }
    }

    u8(0)
  })

  exit_code
}

fn run_command_line(options: Options) -> u8 {
  mail = Spool.new(options.spool.path())
  report = match options.command {
    :run(_) => return run_worker(mail)
    :held(none, _) => moderator.list_held(mail)
    :held(some(thread), given) => moderator.list_thread(mail, thread, given.filter())
    :show(thread, reply, shown) if shown.words => moderator.show_words(mail, thread, reply)
    :show(thread, reply, _) => moderator.show(mail, thread, reply)
    :release(thread, chosen, given) => {
      choice = choose(mail, thread, chosen.all, chosen.replies, given.filter())
      moderator.release(mail, Release { thread, is_combined: chosen.combine }, choice)
    }
    :discard(thread, chosen, given) => {
      choice = choose(mail, thread, chosen.all, chosen.replies, given.filter())
      moderator.discard(mail, thread, choice)
    }
    :reopen(thread) => moderator.reopen(mail, thread)
  }

  io.write_stdout(report)
  0
}

fn main() -> u8 {
  options = cli.read<Options>("brake") catch e { return cli.report(e) }
  with LockQueue = Semaphore.new(1) {
    run_command_line(options) catch e { io.report(1, "brake: {e}") }
  }
}
