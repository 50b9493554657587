import cli
import error
import io
import system
import ./fleet { Timeouts }
import ./ledger { Ledger }
import ./office { Office }
import ./plan
import ./version { Number }
import ./watcher

// Releases each saved price list to the branches' folders, in widening waves.
type Command =
  | watch(office: cli.File, branches: cli.File, WatchOptions)  // release lists until stopped
  | check(office: cli.File)  // check the plan in waves.json, and describe it
  | halt(office: cli.File, version: Number)  // send a version to no more branches
  | resume(office: cli.File, version: Number)  // let a halted version go on
  | rollback(office: cli.File, version: Number)  // give its branches their last good lists
  // start a version again, if all later ones are halted or rolled back
  | reissue(office: cli.File, version: Number)
  | hurry(office: cli.File, version: Number)  // waive the newest version's trials

data WatchOptions {
  poll: Period = 5s,          // how often to look at every folder
  settle: Period = 2s,        // how long prices.csv has to stay the same to count as saved
  look_timeout: Period = 5s,  // how long a branch's folder has to answer
  copy_timeout: Period = 2m,  // how long it may take to copy a list to a branch
  keep: plan.Count = 20,      // how many fully released lists can still be rolled back
}

type Period = Duration where it > 0s, "has to be longer than 0s"

Command is cli.Cli
WatchOptions is cli.Cli

fn office_at(folder: cli.File) -> Office { Office { folder: folder.path() } }

// These commands only change the ledger. The watcher does the rest, now or when it next runs.
fn amend(folder: cli.File, number: Number, change: fn(edit Ledger) fails ledger.Refusal) {
  _ = office_at(folder).change_ledger(change: change) catch ledger.Refusal(refusal) {
    fail error.other("version {number} {system.unquoted_line(refusal.message())}")
  }
}

fn run(command: Command) {
  match command {
    :watch(folder, branches, options) => watcher.run(watcher.Settings {
      office: office_at(folder),
      branches: branches.path(),
      poll: options.poll,
      settle: options.settle,
      timeouts: Timeouts { look: options.look_timeout, copy_list: options.copy_timeout },
      keep: options.keep,
    })
    :check(folder) => io.write_stdout(office_at(folder).read_plan().describe())
    :halt(folder, number) => amend(folder, number, (edit saved) => saved.obey(:halt, number))
    :resume(folder, number) => amend(folder, number, (edit saved) => saved.obey(:resume, number))
    :rollback(folder, number) =>
      amend(folder, number, (edit saved) => saved.obey(:roll_back, number))
    :reissue(folder, number) => {
      current_plan = office_at(folder).read_plan()
      amend(folder, number, (edit saved) => saved.reissue(number, current_plan, Clock.now()))
    }
    :hurry(folder, number) => amend(folder, number, (edit saved) => saved.hurry(number))
  }
}

pub fn main() -> u8 {
  command = cli.read<Command>("price-waves") catch e { return cli.report(e) }
  run(command) catch e { return io.report(1, "price-waves: {e}") }
  0
}
