// Trial periods and `hurry`, with the real watcher on a simulated machine.
import file_details
import system
import time as times
import server/scenarios { becomes_true, move_clock, power_loss, set_disk_fault, wait }
import ./chain {
  accept, bring_back, expect_refusal, held, label, order, reject, save_list, save_plan,
  start_watcher, take_offline,
}
import ./rows { state, version_row }
import ./timed { Timeline, expect_at_once, timed_plan, trial, with_version_2 }

with scenarios

// An acceptance is recorded a moment after it's written.
fn expect_trial(time: Timeline, wave: Int, until: Duration) {
  expect state(2).strip_prefix("wave {wave} on trial until ") is some(shown)
    and times.parse(shown) is some(end)
    and until <= end - time.began_at <= until + 200ms
}

test "a wave opens when enough branches have each lasted a whole trial" {
  with_version_2(time => {
    accept("a")
    time.wait_until(2s)
    expect state(2) == "wave 1 needs 1 more to accept"
    accept("b")
    time.expect_held_at(5s, "2 2 2 1 1 1")
    expect_trial(time, 1, until: 6s)
    time.expect_held_at(5900ms, "2 2 2 1 1 1")
    time.expect_held_at(6400ms, "2 2 2 2 2 1")
    time.expect_held_at(7s, "2 2 2 2 2 1")
    expect time.watcher.stderr().count("trial") == 1
  })
}

test "a branch that rejects the list on trial doesn't pass, and trials run on during a halt" {
  with_version_2(time => {
    accept("a b")
    time.wait_until(2s)
    reject("a")
    time.expect_held_at(3s, "1 2 2 1 1 1")
    expect state(2) == "halted by rejections"
    accept("c")
    order("resume", 2)
    time.expect_held_at(6s, "1 2 2 1 1 1")
    expect_trial(time, 1, until: 7s)
    time.expect_held_at(8s, "1 2 2 2 2 1")
  })
}

test "a branch that's offline when its trial ends passes on its return, if it hasn't rejected" {
  with_version_2(time => {
    accept("a b")
    time.wait_until(2s)
    take_offline("b")
    time.expect_held_at(6s, "2 none 2 1 1 1")
    expect state(2) == "wave 1 needs 1 more to pass the trial"
    if each(true, false) {
      bring_back("b")
      expect_at_once("2 2 2 2 2 1")
    } else {
      reject("b.away")
      bring_back("b")
      time.expect_held_at(8s, "2 1 2 1 1 1")
      expect state(2) == "halted by rejections"
    }
  })
}

test "neither a receipt's file time nor a restart changes the length of a trial" {
  with_version_2(time => {
    accept("a b")
    yesterday = system.FileTime.of(Clock.now() - 24h)
    for name in ["a", "b"] {
      receipt: Path = "branches/{name}/receipts/{label(2, "B")}.accepted"
      file_details.set_times(receipt, yesterday, yesterday)
    }

    time.restart_watcher(1s, 2s)
    time.expect_held_at(3s, "2 2 2 1 1 1")
    time.expect_held_at(3900ms, "2 2 2 1 1 1")
    time.expect_held_at(5s, "2 2 2 2 2 1")
  })
}

test "a trial starts when the acceptance is recorded, and not while the watcher is down" {
  with_version_2(time => {
    time.watcher.signal(:kill)
    accept("a b")
    time.restart_watcher(1s, 10s)
    time.expect_held_at(13900ms, "2 2 2 1 1 1")
    time.expect_held_at(15s, "2 2 2 2 2 1")
  })
}

test "a version keeps its times, and a reissue starts afresh with the plan's new ones" {
  with_version_2(time => {
    save_plan(timed_plan(`, "trial_seconds": 2`))
    accept("a b")
    time.expect_held_at(3s, "2 2 2 1 1 1")
    order("reissue", 2)
    time.expect_held_at(6s, "3 3 3 1 1 1")
    accept("a b")
    time.expect_held_at(7900ms, "3 3 3 1 1 1")
    time.expect_held_at(9s, "3 3 3 3 3 1")
  })
}

test "a newer list overtakes one that's on trial, which is still a last good list" {
  with_version_2(time => {
    accept("a b")
    time.wait_until(1s)
    save_list("C")
    time.expect_held_at(2s, "3 3 3 1 1 1")
    order("rollback", 3)
    time.expect_held_at(3s, "2 2 1 1 1 1")
    time.expect_held_at(6s, "2 2 1 1 1 1")
    expect state(2) == "overtaken by a newer list"
  })
}

test "the time that's shown is the earliest that enough could pass, whoever is offline" {
  with_version_2(time => {
    for (name, at) in [("c", 1s), ("b", 2s), ("a", 3s)] {
      time.wait_until(at)
      accept(name)
    }

    take_offline("b")
    take_offline("c")
    time.wait_until(5500ms)
    expect_trial(time, 1, until: 6s)
    time.wait_until(6500ms)
    expect state(2) == "wave 1 needs 2 more to pass the trial"
    time.wait_until(7500ms)
    expect state(2) == "wave 1 needs 1 more to pass the trial"
  })
}

test "the last wave's trial only delays the word complete, even once there's a newer list" {
  with_version_2("", last: trial, options: "--poll 100ms --keep 1", time => {
    accept("a b")
    time.expect_held_at(1s, "2 2 2 2 2 1")
    accept("d")
    time.expect_held_at(6s, "2 2 2 2 2 2")
    accept("f")
    save_list("C")
    time.expect_held_at(9s, "3 3 3 2 2 2")
    expect_trial(time, 3, until: 10s)
    expect version_row(1) is none
    time.wait_until(11s)
    expect state(2) == "complete"
  })
}

test "a round that a hung mount holds past a trial's end doesn't miss a rejection before it" {
  with_version_2(time => {
    accept("a b")
    time.wait_until(1s)
    set_disk_fault(:stalled("branches/f"))
    time.wait_until(3s)
    reject("a")
    time.expect_held_at(8s, "1 2 2 1 1 1")
    expect state(2) == "halted by rejections"
  })
}

test "setting the clock back lengthens a trial, and setting it forward shortens it" {
  with_version_2(`, "trial_seconds": 3600`, time => {
    accept("a b")
    time.wait_until(1s)
    move_clock(-1h)
    expect_at_once("2 2 2 1 1 1")
    move_clock(119m)
    expect_at_once("2 2 2 1 1 1")
    move_clock(1m)
    expect_at_once("2 2 2 2 2 1")
  })
}

test "whatever fails as trials start, none is cut short, and the wave still opens" {
  with_version_2(options: "--poll 1s", time => {
    accept("a b")

    // After a restart, a clock that jumped can't be told from time that passed.
    simulate(except: [:clock_jump], () => wait(100ms))
    time.watcher.signal(:kill)
    power_loss()
    _ = start_watcher()
    expect becomes_true(10s, () => held() != "2 2 2 1 1 1")
    expect Clock.monotonic() >= time.began + 4s
    expect_at_once("2 2 2 2 2 1")
  })
}

test "hurrying waives every wave's trial, but no acceptance, and doesn't pass to a reissue" {
  with_version_2(_ => {
    accept("a")
    order("hurry", 2)
    expect_at_once("2 2 2 1 1 1")
    expect state(2) == "wave 1 needs 1 more to accept (hurried)"
    accept("b")
    expect_at_once("2 2 2 2 2 1")
    accept("d")
    expect_at_once("2 2 2 2 2 2")

    order("reissue", 2)
    expect_at_once("3 3 3 2 2 2")
    accept("a b")
    wait(2s)
    expect held() == "3 3 3 2 2 2"
    expect_refusal("hurry", 2, "isn't the newest, so it can't be hurried")
  })
}

test "a version can be hurried while the watcher is down, and twice, but a newer list isn't" {
  with_version_2(last: trial, time => {
    accept("a b")
    time.wait_until(1s)
    time.watcher.signal(:kill)
    for _ in 0..2 { order("hurry", 2) }
    time.restart_watcher(2s, 2s)
    expect_at_once("2 2 2 2 2 1")
    accept("d")
    expect_at_once("2 2 2 2 2 2")
    accept("f")
    save_list("C")
    time.expect_held_at(6s, "3 3 3 2 2 2")
    accept("a b")
    time.expect_held_at(9s, "3 3 3 2 2 2")
    expect state(3).starts_with("wave 1 on trial") and not state(3).contains("hurried")
    expect state(2) == "complete (hurried)"
  })
}

test "hurrying doesn't resume a halted version, and is refused after a rollback" {
  with_version_2(_ => {
    accept("a b")
    order("halt", 2)
    order("hurry", 2)
    expect_at_once("2 2 2 1 1 1")
    expect state(2) == "halted by the operator (hurried)"
    order("resume", 2)
    expect_at_once("2 2 2 2 2 1")

    reject("d e")
    expect_at_once("1 1 1 1 1 1")
    expect state(2) == "rolled back by rejections (hurried)"
    expect_refusal("hurry", 2, "was rolled back, and that can't be undone")
    expect_refusal("hurry", 3, "isn't in the ledger")
  })
}
