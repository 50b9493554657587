// Plays the head office and the branches' systems, for the tests that run the real main.
import io
import server/scenarios {
  CommandResult, HostProcess, becomes_true, read_file, run_command, start_command, wait, write_file,
}
import ./main
import ./version

const three_waves = `
  {"waves": [
    {"branches": ["a", "b", "c"], "required": 2},
    {"branches": ["d", "e"], "required": 1},
    {"branches": ["f"], "required": 1}
  ]}
  `

const names = "a b c d e f"
const usual_options = "--poll 1s"

pub fn with_chain(offline: Str = "", scene: fn()) {
  scenarios.run(main.main, autostart: false, files: [("office/waves.json", three_waves)], () => {
    for name in names.words() {
      if offline.words().has(name) {
        write_file("branches/{name}/.mount-point", "")
      } else {
        bring_online(name)
      }
    }

    scene()
  })
}

pub fn bring_online(name: Str) { write_file("branches/{name}/receipts/.keep", "") }

// The branch's system goes on working in the folder NAME.away, which the watcher doesn't look at.
pub fn take_offline(name: Str) { io.rename("branches/{name}", "branches/{name}.away") }

pub fn bring_back(name: Str) { io.rename("branches/{name}.away", "branches/{name}") }

pub fn start_watcher(options: Str = usual_options) -> HostProcess {
  start_command("watch office branches {options}".trim())
}

// Whatever state the watcher was left in, this leaves exactly one running.
pub fn restart(process: HostProcess, options: Str = usual_options) {
  process.signal(:kill)
  _ = start_watcher(options)
}

pub fn order(command: Str, number: Int) {
  expect run_command("{command} office {number}") == CommandResult {}
}

// The order is refused with these words after the version's number, and the ledger is unchanged.
pub fn expect_refusal(command: Str, number: Int, reason: Str) {
  before = read_file("office/state/ledger.json")
  expect run_command("{command} office {number}")
    == CommandResult { exit_code: 1, stderr: "price-waves: version {number} {reason}\n" }
  wait(1s)
  expect read_file("office/state/ledger.json") == before
}

pub fn save_plan(plan: Str) { write_file("office/waves.json", plan) }

pub fn save_list(prices: Str) { write_file("office/prices.csv", prices) }

pub fn label(number: Int, prices: Str) -> Text { "{number}-{version.checksum_of(prices)}" }

pub fn held_label(name: Str) -> Text? { copy (try read_file("branches/{name}/current")).trim() }

// Lists the versions that these branches are pointed at, as in "2 2 none".
pub fn held(branches: Str = names) -> Text {
  branches.words().map(name => copy (held_label(name) else "none").cut('-').0).join(" ")
}

// Has each of the branches accept whichever list its folder points to.
pub fn accept(branches: Str) { answer(branches, "accepted", "") }

pub fn reject(branches: Str, reason: Str = "no") { answer(branches, "rejected", reason) }

fn answer(branches: Str, ending: Str, reason: Str) {
  for name in branches.words() {
    current = held_label(name) else panic("{name} has no list to answer")
    write_file("branches/{name}/receipts/{current}.{ending}", reason)
  }
}

// Lists the prices that the branches a to f would load now.
pub fn picture() -> Text {
  names.words()
    .map(name => {
      current = held_label(name) else return "-"
      read_file("branches/{name}/lists/{current}.csv") else "MISSING"
    })
    .join(" ")
}

pub fn status() -> Text { read_file("office/status.txt") else "" }

// Waits for the branches to have these prices, and checks that they then keep them.
pub fn expect_picture(expected: Str) {
  _ = becomes_true(30s, () => picture() == expected)
  expect picture() == expected
  wait(3s)
  expect picture() == expected
}

// Takes a list through every wave, with every branch accepting it.
pub fn release_everywhere(prices: Str) {
  save_list(prices)
  for (wave, index) in [("a b c", 2), ("d e", 4), ("f", 5)] {
    expect becomes_true(30s, () => picture().words().list()[..=index].all(has => has == prices))
    accept(wave)
  }
}
