// Plays the head office and the branches' systems, for the tests that run the real main.
import server/scenarios { HostProcess, becomes_true, read_file, start_command, wait, write_file }
import ./main
import ./version

const three_waves = `
  {"waves": [
    {"branches": ["a", "b", "c"], "required": 2},
    {"branches": ["d", "e"], "required": 1},
    {"branches": ["f"], "required": 1}
  ]}
  `

pub const names = "a b c d e f"

pub fn with_chain(offline: Str = "", scene: fn()) {
  scenarios.run(main.main, autostart: false, files: [("office/waves.json", three_waves)], () => {
    for name in names.words() {
      if offline.words().has(name) {
        write_file("branches/{name}/.mount-point", "")
      } else {
        bring_online(name)
      }
    }

    scene()
  })
}

pub fn bring_online(name: Str) { write_file("branches/{name}/receipts/.keep", "") }

pub fn start_watcher(options: Str = "--poll 1s") -> HostProcess {
  start_command("watch office branches {options}".trim())
}

pub fn save_list(prices: Str) { write_file("office/prices.csv", prices) }

pub fn label(number: Int, prices: Str) -> Text { "{number}-{version.checksum_of(prices)}" }

pub fn held_label(name: Str) -> Text? { copy (try read_file("branches/{name}/current")).trim() }

// Has each of the branches accept whichever list its folder points to.
pub fn accept(branches: Str) { answer(branches, "accepted", "") }

pub fn reject(branches: Str, reason: Str = "no") { answer(branches, "rejected", reason) }

fn answer(branches: Str, ending: Str, reason: Str) {
  for name in branches.words() {
    held = held_label(name) else panic("{name} has no list to answer")
    write_file("branches/{name}/receipts/{held}.{ending}", reason)
  }
}

// Lists the prices that the branches a to f would load now.
pub fn picture() -> Text {
  names.words()
    .map(name => {
      held = held_label(name) else return "-"
      read_file("branches/{name}/lists/{held}.csv") else "MISSING"
    })
    .join(" ")
}

pub fn status() -> Text { read_file("office/status.txt") else "" }

// Waits for the branches to have these prices, and checks that they then keep them.
pub fn expect_picture(expected: Str) {
  _ = becomes_true(30s, () => picture() == expected)
  expect picture() == expected
  wait(3s)
  expect picture() == expected
}

// Takes a list through every wave, with every branch accepting it.
pub fn release_everywhere(prices: Str) {
  save_list(prices)
  for (wave, index) in [("a b c", 2), ("d e", 4), ("f", 5)] {
    expect becomes_true(30s, () => picture().words().list()[..=index].all(has => has == prices))
    accept(wave)
  }
}
