// A chain whose waves have trials and deadlines, for the tests that run the real main.
import server/scenarios { HostProcess, wait }
import ./chain { held, release_everywhere, save_list, save_plan, start_watcher, with_chain }

pub const trial = `, "trial_seconds": 4`

const timed_waves = `
  {"waves": [
    {"branches": ["a", "b", "c"], "required": 2 FIRST},
    {"branches": ["d", "e"], "required": 1, "trial_seconds": 4},
    {"branches": ["f"], "required": 1 LAST}
  ]}
  `

// The arguments are more fields for those waves.
pub fn timed_plan(first: Str, last: Str = "") -> Text {
  timed_waves.replace("FIRST", first).replace("LAST", last)
}

// Times run from when version 2 reached the first wave.
pub data Timeline { watcher: HostProcess, options: Text, began: MonotonicTime, began_at: Moment }

// All six have accepted version 1, and version 2 has just reached the first wave.
pub fn with_version_2(
  first: Str = trial,
  last: Str = "",
  options: Str = "--poll 100ms",
  scene: fn(Timeline),
) {
  with_chain(() => {
    watcher = start_watcher("--settle 100ms {options}")
    release_everywhere("A")
    save_plan(timed_plan(first, last))
    save_list("B")
    while held() == "1 1 1 1 1 1" { wait(10ms) }
    expect held() == "2 2 2 1 1 1"
    scene(Timeline { watcher, options, began: Clock.monotonic(), began_at: Clock.now() })
  })
}

pub fn Timeline.wait_until(self, time: Duration) {
  expect Clock.monotonic() <= @began + time
  wait(@began + time - Clock.monotonic())
}

pub fn Timeline.expect_held_at(self, time: Duration, expected: Str) {
  @wait_until(time)
  expect held() == expected
}

pub fn Timeline.restart_watcher(self, down_at: Duration, up_at: Duration) {
  @wait_until(down_at)
  @watcher.signal(:kill)
  @wait_until(up_at)
  _ = start_watcher(@options)
}

pub fn expect_at_once(expected: Str) {
  wait(300ms)
  expect held() == expected
}
