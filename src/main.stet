import cli
import io
import ./office { Office }
import ./watcher

// Releases each saved price list to the branches' folders, in widening waves.
type Command =
  | watch(office: cli.File, branches: cli.File, Timing)  // release lists until stopped
  | check(office: cli.File)  // check the plan in waves.json, and describe it

data Timing {
  poll: Period = 5s,    // how often to look at every folder
  settle: Period = 2s,  // how long prices.csv has to stay the same to count as saved
}

type Period = Duration where it > 0s, "has to be longer than 0s"

Command is cli.Cli
Timing is cli.Cli

fn run(command: Command) {
  match command {
    :watch(folder, branches, timing) => watcher.run(watcher.Settings {
      office: Office { folder: folder.path() },
      branches: branches.path(),
      poll: timing.poll,
      settle: timing.settle,
    })
    :check(folder) => io.write_stdout(Office { folder: folder.path() }.read_plan().describe())
  }
}

pub fn main() -> u8 {
  command = cli.read<Command>("price-waves") catch e { return cli.report(e) }
  run(command) catch e { return io.report(1, "price-waves: {e}") }
  0
}
