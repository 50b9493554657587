// Reissuing a version that isn't the newest, with the real watcher on a simulated machine.
import file_details
import io
import system { FileTime }
import server/scenarios {
  HostProcess, check_all_or_nothing, check_concurrent, read_file, run_command, set_disk_fault, wait,
  write_file,
}
import ./chain {
  accept, expect_refusal, held_label, label, order, picture, reject, restart, save_list, save_plan,
  start_watcher,
}
import ./five {
  expect_five_hold, five_branch_plan, overtake, quickly, with_overtaken_list, with_second_list,
}
import ./rows { BranchRow, VersionRow, branch_row, notes, state, version_row }

with scenarios

// Version 3 has been stopped by this command, and 2 reissued as 4.
fn with_reissue(stop: Str = "rollback", scene: fn(HostProcess)) {
  with_overtaken_list(process => {
    order(stop, 3)
    order("reissue", 2)
    expect_five_hold("4 4 2 2 1")
    scene(process)
  })
}

fn expect_in_the_way(number: Int, newer: Int) {
  expect_refusal(
    "reissue",
    number,
    "can't be reissued until version {newer} is halted or rolled back",
  )
}

test "an overtaken list is reissued, and earns every wave again" {
  with_reissue(_ => {
    expect picture() == "B B B B A -" and read_file("office/prices.csv") == "C"
    expect state(4) == "wave 1 needs 2 more to accept"
    expect state(3) == "rolled back by the operator" and state(2) == "overtaken by a newer list"
    accept("a b")
    expect_five_hold("4 4 4 4 1")
    accept("c")
    expect_five_hold("4 4 4 4 4")
  })
}

test "a newer version is in the way until it's halted" {
  with_overtaken_list(_ => {
    expect_in_the_way(2, 3)
    expect_in_the_way(1, 3)
    order("halt", 3)
    order("reissue", 2)
    expect_five_hold("4 4 2 2 1")
    expect state(3) == "halted by the operator"
  })
}

test "a reissue is in the way of another" { with_reissue(_ => expect_in_the_way(2, 4)) }

test "a late acceptance of the version that was copied doesn't count for its reissue" {
  with_reissue(_ => {
    accept("c")
    expect_five_hold("4 4 2 2 1")
    expect branch_row("c") == BranchRow { has: "2", accepted_it: "yes", last_good: "2" }
    expect version_row(4) is some(VersionRow { wave: "1 of 3", accepted: "0", rejected: "0", .. })
  })
}

test "a version that was overtaken is in the way too" {
  with_overtaken_list(_ => {
    save_list("D")
    expect_five_hold("4 4 2 2 1")
    order("rollback", 4)
    expect_five_hold("2 2 2 2 1")
    expect_in_the_way(2, 3)
    order("reissue", 3)
    expect_five_hold("5 5 2 2 1")
    expect picture() == "C C B B A -"
  })
}

test "an earlier version that was rolled back can be reissued, and stays rolled back" {
  with_overtaken_list(_ => {
    order("rollback", 3)
    order("rollback", 2)
    expect_five_hold("1 1 1 1 1")
    order("reissue", 2)
    expect_five_hold("4 4 1 1 1")
    expect picture() == "B B A A A -"
    expect [2, 3].all(number => state(number) == "rolled back by the operator")
  })
}

test "an earlier version's reissue has the trials of today's plan, though that was hurried" {
  with_second_list(_ => {
    order("hurry", 2)
    overtake()
    order("rollback", 3)
    save_plan(five_branch_plan(`, "trial_seconds": 4`))
    order("reissue", 2)
    expect_five_hold("4 4 2 2 1")
    accept("a b")
    wait(2s)
    expect held_label("c") == label(2, "B")
    wait(3s)
    expect held_label("c") == label(4, "B")
  })
}

test "a retired or unknown version isn't reissued" {
  with_second_list("--keep 1", _ => {
    accept("c")
    expect_five_hold("2 2 2 2 2")
    save_list("C")
    expect_five_hold("3 3 2 2 2")
    order("halt", 2)
    order("halt", 3)
    expect_refusal("reissue", each(1, 9), "isn't in the ledger")
  })
}

test "a broken plan stops a reissue, but not a rollback" {
  with_overtaken_list(_ => {
    save_plan("\{")
    before = read_file("office/state/ledger.json")
    refused = run_command("reissue office 3")
    expect refused.exit_code == 1 and refused.stderr.contains("waves.json")
    expect_five_hold("3 3 2 2 1")
    expect read_file("office/state/ledger.json") == before

    order("rollback", 3)
    expect_five_hold("2 2 2 2 1")
  })
}

test "a reissue's rollback takes the version that it copied, and not the one in between" {
  with_overtaken_list(_ => {
    accept("a")
    order("halt", 3)
    order("reissue", 2)
    expect_five_hold("4 4 2 2 1")
    if each(true, false) { order("rollback", 4) } else { reject("a b") }
    expect_five_hold("3 1 1 1 1")
    expect state(2) == "rolled back with version 4" and state(3) == "halted by the operator"
  })
}

test "rolling back a reissue of a complete list takes that list from the whole chain" {
  with_overtaken_list(_ => {
    for number in [3, 2] { order("rollback", number) }
    order("reissue", 1)
    expect_five_hold("4 4 1 1 1")
    order("rollback", 4)
    expect_five_hold("none none none none none")
    expect state(1) == "rolled back with version 4"
    for name in "a b c d e".words() { expect notes(name) == "has no good list to go back to" }
  })
}

test "rejecting a reissue rules out the version that it copied, and not the one in between" {
  with_reissue("halt", _ => {
    reject("a")
    expect_five_hold("1 4 2 2 1")
    write_file("branches/a/receipts/{label(3, "C")}.accepted", "")
    expect_five_hold("3 4 2 2 1")
  })
}

test "no branch goes back from a reissue to an earlier reissue of the same list" {
  with_reissue(_ => {
    accept("a")
    order("halt", 4)
    order("reissue", 2)
    expect_five_hold("5 5 2 2 1")
    reject("a")
    expect_five_hold("1 5 2 2 1")
    order("rollback", 5)
    expect_five_hold("1 1 1 1 1")
    expect [2, 4].all(number => state(number) == "rolled back with version 5")
  })
}

test "a version isn't retired before its reissue, though another list is between them" {
  with_second_list("--keep 1", _ => {
    overtake()
    order("halt", 3)
    order("reissue", 2)
    for wave in ["a b", "c d", "e"] {
      wait(1s)
      accept(wave)
    }

    expect_five_hold("4 4 4 4 4")
    expect_refusal("reissue", 1, "isn't in the ledger")
    order("rollback", 4)
    expect_five_hold("1 1 1 1 1")
  })
}

test "the list that's left in prices.csv isn't released over a reissue" {
  with_reissue(each("rollback", "halt"), process => {
    if each(true, false) {
      restart(process, quickly)
    } else {
      file_details.chmod("office/prices.csv", 0o600)
    }

    expect_five_hold("4 4 2 2 1")
  })
}

// Packing and unpacking OFFICE with tar keeps only the whole seconds of a file's time.
fn set_prices_time(seconds: Int) {
  time = FileTime.of(Moment.from_seconds(seconds))
  file_details.set_times("office/prices.csv", time, time)
}

test "a list that a reissue replaced is sent only by a reissue, and not if it's touched or saved" {
  with_reissue(process => {
    set_prices_time(2_000_000_000)
    expect_five_hold("4 4 2 2 1")
    save_list("C")
    expect_five_hold("4 4 2 2 1")
    process.signal(:kill)
    set_prices_time(1_000_000_000)
    _ = start_watcher(quickly)
    expect_five_hold("4 4 2 2 1")
    expect version_row(5) is none

    order("halt", 4)
    order("reissue", 3)
    expect_five_hold("5 5 2 2 1")
    expect picture() == "C C B B A -"
  })
}

test "prices.csv is held back after more reissues, even if the reissued list was saved there" {
  with_reissue(process => {
    if each(true, false) { save_list("B") }
    expect_five_hold("4 4 2 2 1")
    for number in [2, 4] { order("halt", number) }
    order("reissue", each(1, 2, 3, 4))
    restart(process, quickly)
    expect_five_hold("5 5 2 2 1")
  })
}

test "a list that a reissue replaced can be saved again once a different one has been released" {
  with_reissue(_ => {
    save_list("D")
    expect_five_hold("5 5 2 2 1")
    save_list("C")
    expect_five_hold("6 6 2 2 1")
    expect picture() == "C C B B A -"
  })
}

test "a list that's saved after a reissue is released, if it isn't the one that was replaced" {
  with_reissue(process => {
    is_down = each(true, false)
    if is_down { process.signal(:kill) }
    save_list(each("A", "D"))
    if is_down { _ = start_watcher(quickly) }
    expect_five_hold("5 5 2 2 1")
  })
}

test "the prices.csv that a reissue replaced is released if it's put back after another list" {
  with_reissue(_ => {
    io.rename("office/prices.csv", "aside")
    save_list("D")
    expect_five_hold("5 5 2 2 1")
    io.rename("aside", "office/prices.csv")
    expect_five_hold("6 6 2 2 1")
  })
}

// Version 2 may be reissued, and the watcher is down.
fn with_halted_list(scene: fn()) {
  with_overtaken_list(process => {
    order("halt", 3)
    process.signal(:kill)
    scene()
  })
}

test "of the lists saved before a reissue with the watcher down, only a new one is released" {
  with_halted_list(() => {
    prices = each("C", "D")
    save_list(prices)
    order("reissue", 2)
    _ = start_watcher(quickly)
    expect_five_hold(if prices == "D" { "5 5 2 2 1" } else { "4 4 2 2 1" })
  })
}

test "a save isn't released if a reissue comes to hold it back while the branches are looked at" {
  with_halted_list(() => {
    save_list("B")
    _ = start_watcher("--poll 1h --settle 2s")
    wait(1s)
    set_disk_fault(:stalled("branches/e"))
    wait(2s)
    order("reissue", 2)
    is_replaced = each(false, true)
    if is_replaced {
      for number in [2, 4] { order("halt", number) }
      order("reissue", 1)
    }

    set_disk_fault(:ok)
    expect_five_hold(if is_replaced { "5 5 2 2 1" } else { "4 4 2 2 1" })
  })
}

test "a reissue needs no prices.csv, and holds back the list that it replaced all the same" {
  with_halted_list(() => {
    io.remove("office/prices.csv")
    order("reissue", 2)
    _ = start_watcher(quickly)
    expect_five_hold("4 4 2 2 1")
    save_list("C")
    expect_five_hold("4 4 2 2 1")
  })
}

test "a version is reissued even while prices.csv can't be looked at" {
  with_halted_list(() => {
    io.rename("office/prices.csv", "outside")
    file_details.make_symlink("../outside", "office/prices.csv")
    order("reissue", each(2, 3))
  })
}

test "a reissue and another order at once act as if one came after the other" {
  with_halted_list(
    () => check_concurrent(
      "reissue office 2",
      each("resume office 3", "reissue office 2", "reissue office 3"),
    )
  )
}

test "whatever fails, a reissue is saved whole or not at all" {
  with_halted_list(() => check_all_or_nothing("reissue office 2"))
}
