// Deadlines for answers, with the real watcher on a simulated machine.
import io
import server/scenarios {
  becomes_true, move_clock, power_loss, remove_file, set_disk_fault, wait, write_file,
}
import ./chain {
  accept, bring_back, held, label, order, save_list, save_plan, start_watcher, take_offline,
}
import ./rows { branch_row, notes, rejections, state, version_row }
import ./timed { expect_at_once, timed_plan, trial, with_version_2 }
import ./version

with scenarios

const deadline = `, "answer_seconds": 3`
const both = trial + deadline

test "a silent branch has rejected the list, and accepting it later doesn't undo that" {
  with_version_2(both, time => {
    accept("a b")
    time.expect_held_at(2900ms, "2 2 2 1 1 1")
    time.expect_held_at(3300ms, "2 2 1 1 1 1")
    time.expect_held_at(6s, "2 2 1 1 1 1")
    expect state(2) == "halted by rejections"
    expect notes("c") == "rejected 2: no answer in 3 s"

    write_file("branches/c/receipts/{label(2, "B")}.accepted", "")
    expect_at_once("2 2 1 1 1 1")
    order("resume", 2)
    expect_at_once("2 2 1 2 2 1")

    // The second wave has no deadline.
    time.expect_held_at(20s, "2 2 1 2 2 1")
    expect state(2) == "wave 2 needs 1 more to accept"
  })
}

test "a list that nobody answers is rolled back, even if it's halted or hurried" {
  with_version_2(both, time => {
    order(each("resume", "halt", "hurry"), 2)
    time.expect_held_at(4s, "1 1 1 1 1 1")
    expect state(2).starts_with("rolled back by rejections")
  })
}

test "a branch's wait starts again when it returns" {
  with_version_2(both, time => {
    accept("a b")
    time.wait_until(2s)
    take_offline("c")
    time.expect_held_at(5s, "2 2 none 2 2 1")
    time.wait_until(10s)
    bring_back("c")
    time.expect_held_at(12s, "2 2 2 2 2 1")
    time.expect_held_at(12900ms, "2 2 2 2 2 1")
    expect rejections(2) == "0"
    time.expect_held_at(14s, "2 2 1 2 2 1")
    expect state(2) == "halted by rejections"
  })
}

type Break = restart | lost_list | lost_pointer | unreadable_pointer

test "any other break starts the wait again too" {
  with_version_2(deadline, time => {
    accept("a b")
    time.wait_until(2s)
    match each(Break.all) {
      :restart => time.restart_watcher(2010ms, 2020ms)
      :lost_list => remove_file("branches/c/lists/{label(2, "B")}.csv")
      :lost_pointer => remove_file("branches/c/current")
      :unreadable_pointer => {
        io.rename("branches/c/current", "branches/c/aside")
        io.make_folders("branches/c/current")
        wait(150ms)
        io.remove("branches/c/current")
        io.rename("branches/c/aside", "branches/c/current")
      }
    }

    time.expect_held_at(4900ms, "2 2 2 2 2 1")
    time.expect_held_at(5600ms, "2 2 1 2 2 1")
  })
}

test "a branch isn't silent while its mount hangs, and the wait starts again when it answers" {
  with_version_2(deadline, time => {
    accept("a b")
    time.wait_until(1s)
    set_disk_fault(:stalled("branches/c"))
    time.wait_until(10s)
    set_disk_fault(:ok)

    // It was given up on at 6 s, and is left alone for 30 more.
    time.expect_held_at(38900ms, "2 2 2 2 2 1")
    time.expect_held_at(40s, "2 2 1 2 2 1")
  })
}

test "a branch isn't silent about a list that it lacks and can't be sent" {
  with_version_2(deadline, time => {
    accept("a b")
    time.wait_until(1s)
    remove_file("office/state/lists/{version.checksum_of("B")}")
    remove_file("branches/c/lists/{label(2, "B")}.csv")
    time.expect_held_at(10s, "2 2 2 2 2 1")
    expect rejections(2) == "0"
  })
}

test "a branch is still silent about an older list while a newer one can't be delivered" {
  with_version_2(deadline, time => {
    write_file("branches/c/lists/{label(3, "C")}.csv/in the way", "")
    accept("a b")
    save_list("C")
    time.expect_held_at(1s, "3 3 2 2 2 1")
    accept("a b")
    time.wait_until(10s)
    expect rejections(2) == "1" and rejections(3) == "0"
  })
}

test "each version has its own wait, and silence about a reissue rules out what it copied" {
  with_version_2(both, time => {
    is_answered = each(true, false)
    accept(if is_answered { "a b c" } else { "a b" })
    time.wait_until(2s)
    order("reissue", 2)
    expect_at_once("3 3 3 1 1 1")
    accept("a b")
    time.expect_held_at(4900ms, "3 3 3 1 1 1")
    time.expect_held_at(5500ms, "3 3 1 1 1 1")
    expect rejections(2) == "0" and rejections(3) == "1"
  })
}

test "the first poll after a deadline acts on it, before a trial, and after it reads receipts" {
  with_version_2(both, options: "--poll 10s", time => {
    accept("a b")
    time.wait_until(5s)
    is_answered = each(true, false)
    if is_answered { accept("c") }
    time.expect_held_at(11s, if is_answered { "2 2 2 2 2 1" } else { "2 2 1 1 1 1" })
  })
}

test "a round that a hung mount holds past a deadline doesn't miss an answer before it" {
  with_version_2(deadline, time => {
    accept("a b")
    time.wait_until(1s)
    set_disk_fault(:stalled("branches/f"))
    time.wait_until(2s)
    accept("c")
    time.expect_held_at(10s, "2 2 2 2 2 1")
    expect rejections(2) == "0"
  })
}

test "changing the clock doesn't move a deadline" {
  with_version_2(deadline, time => {
    accept("a b")
    move_clock(each(1h, -1h))
    time.expect_held_at(2900ms, "2 2 2 2 2 1")
    time.expect_held_at(3300ms, "2 2 1 2 2 1")
  })
}

test "a retired version has no deadline" {
  with_version_2(deadline, options: "--poll 100ms --keep 1", time => {
    write_file("branches/c/lists/{label(3, "C")}.csv/in the way", "")
    save_plan(timed_plan(""))
    save_list("C")
    time.expect_held_at(1s, "3 3 2 1 1 1")
    order("hurry", 3)
    accept("a b")
    expect_at_once("3 3 2 3 3 1")
    accept("d")
    time.expect_held_at(10s, "3 3 2 3 3 3")
    expect version_row(2) is none

    // A rejection would have ruled this out.
    accept("c")
    wait(1s)
    row = branch_row("c") else panic("c has no row")
    expect row.has == "2" and row.accepted_it == "yes" and row.last_good == "2"
    expect not row.notes.is_empty()
  })
}

test "whatever fails as a deadline passes, a branch that's been restored stays restored" {
  with_version_2(both, options: "--poll 1s", time => {
    accept("a b")
    time.wait_until(3s)
    simulate(() => wait(400ms))
    time.watcher.signal(:kill)
    was_restored = held() == "2 2 1 1 1 1"
    power_loss()
    _ = start_watcher("--poll 1s")
    wait(1s)
    if was_restored { expect held() == "2 2 1 1 1 1" }
    expect becomes_true(
      10s,
      () => state(2) == "halted by rejections" and branch_row("c")?.has == "1",
    )
  })
}
