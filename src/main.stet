import cli
import io
import ./office { Office }

// Releases each saved price list to the branches' folders, in widening waves.
type Command =
  | check(office: cli.File)  // check the plan in waves.json, and describe it

Command is cli.Cli

fn run(command: Command) {
  match command {
    :check(folder) => io.write_stdout(Office { folder: folder.path() }.read_plan().describe())
  }
}

fn main() -> u8 {
  command = cli.read<Command>("price-waves") catch e { return cli.report(e) }
  run(command) catch e { return io.report(1, "price-waves: {e}") }
  0
}
