// A chain of five branches with a rollout under way, for the tests that run the real main.
import io
import server/scenarios { HostProcess, wait }
import ./chain { accept, held, save_list, save_plan, start_watcher, with_chain }

const five_branches = `
  {"waves": [
    {"branches": ["a", "b"], "required": 2 FIRST},
    {"branches": ["c", "d"], "required": 1},
    {"branches": ["e"], "required": 1}
  ]}
  `

pub const quickly = "--poll 100ms --settle 100ms"

// The argument is more fields for the first wave.
pub fn five_branch_plan(first: Str = "") -> Text { five_branches.replace("FIRST", first) }

// Checks the versions that the branches a to e settle on.
pub fn expect_five_hold(expected: Str) {
  wait(1s)
  expect held("a b c d e") == expected
}

// All five have accepted version 1, which is A. Version 2 is B, which a and b have accepted, and c
// and d hold.
pub fn with_second_list(options: Str = "", scene: fn(HostProcess)) {
  with_chain(() => {
    save_plan(five_branch_plan())
    process = start_watcher("{quickly} {options}")
    save_list("A")
    for wave in ["a b", "c d", "e"] {
      wait(1s)
      accept(wave)
    }

    save_list("B")
    expect_five_hold("2 2 1 1 1")
    accept("a b")
    expect_five_hold("2 2 2 2 1")
    scene(process)

    // The sixth folder is in no plan, so nothing may ever have been sent to it.
    expect io.list_names("branches/f") == ["receipts"]
  })
}

pub fn overtake() {
  save_list("C")
  expect_five_hold("3 3 2 2 1")
}

pub fn with_overtaken_list(scene: fn(HostProcess)) {
  with_second_list(process => {
    overtake()
    scene(process)
  })
}
