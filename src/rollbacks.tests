// Which list a rollback leaves at each branch, with the real watcher on a simulated machine.
import io
import server/scenarios {
  HostProcess, becomes_true, power_loss, read_file, remove_file, run_command, set_disk_fault, wait,
  write_file,
}
import ./chain {
  accept, bring_back, bring_online, held, label, order, reject, restart, save_list, save_plan,
  start_watcher, status, take_offline, with_chain,
}
import ./five { expect_five_hold, five_branch_plan, with_overtaken_list }
import ./rows { BranchRow, branch_row, notes, rejections, state }
import ./version

with scenarios

const seven_branches = `
  {"waves": [
    {"branches": ["a", "b"], "required": 2},
    {"branches": ["c", "d", "e"], "required": 2},
    {"branches": ["f", "g"], "required": 1}
  ]}
  `

const everyone = "a b c d e f g"

// All seven have accepted version 1, whose prices are "list 1".
fn with_seven(options: Str = "", scene: fn(HostProcess)) {
  with_chain(() => {
    save_plan(seven_branches)
    bring_online("g")
    process = start_watcher("--poll 1s --settle 100ms {options}")
    release(1, everyone)
    scene(process)
  })
}

// Each of the branches in turn waits for the version, and accepts it.
fn accept_when_held(number: Int, branches: Str) {
  for name in branches.words() {
    expect becomes_true(30s, () => held(name) == "{number}")
    accept(name)
  }
}

fn release(number: Int, accepting: Str) {
  save_list("list {number}")
  accept_when_held(number, accepting)
}

// Checks the versions that the branches a to g settle on.
fn expect_seven_hold(expected: Str) {
  wait(3s)
  expect held(everyone) == expected
}

// Version 2 has reached the second wave, and its reissue, 3, the first.
fn reissue_partway() {
  release(2, "a b")
  expect_seven_hold("2 2 2 2 2 1 1")
  order("reissue", 2)
  expect_seven_hold("3 3 2 2 2 1 1")
}

test "rejections that roll back a reissue take the version that it copied with it" {
  with_seven(_ => {
    reissue_partway()
    reject("a b")
    expect_seven_hold("1 1 1 1 1 1 1")
    expect rejections(3) == "2" and state(3) == "rolled back by rejections"
    expect rejections(2) == "0" and state(2) == "rolled back with version 3"
  })
}

test "a branch that rejects a reissue doesn't go back to the version that it copied" {
  with_seven(_ => {
    reissue_partway()
    reject("a")
    expect_seven_hold("1 3 2 2 2 1 1")
    expect rejections(3) == "1" and state(3) == "halted by rejections"
    expect rejections(2) == "0" and state(2) == "overtaken by a newer list"
    expect branch_row("a")
      == BranchRow { has: "1", accepted_it: "yes", last_good: "1", notes: "rejected 3: no" }
    expect branch_row("b") == BranchRow { has: "3", accepted_it: "not yet", last_good: "2" }
  })
}

test "a rollback and rejections don't pass forward to a reissue" {
  with_seven(_ => {
    release(2, "")
    expect_seven_hold("2 2 1 1 1 1 1")
    order("rollback", 2)
    order("reissue", 2)
    accept_when_held(3, "a b")
    for name in ["a", "b"] {
      write_file("branches/{name}/receipts/{label(2, "list 2")}.rejected", "")
    }

    expect_seven_hold("3 3 3 3 3 1 1")
    expect rejections(3) == "0" and state(3) == "wave 2 needs 2 more to accept"

    order("rollback", 3)
    expect_seven_hold("1 1 1 1 1 1 1")
    expect rejections(2) == "2" and state(2) == "rolled back by the operator"
  })
}

test "a version isn't retired before its last reissue, so it's rolled back with that" {
  with_seven("--keep 1", _ => {
    release(2, everyone)
    for number in 2..=3 {
      order("reissue", number)
      accept_when_held(number + 1, everyone)
    }

    order("rollback", 4)
    expect_seven_hold("1 1 1 1 1 1 1")
    copied = each(2, 3)
    expect rejections(copied) == "0" and state(copied) == "rolled back with version 4"
  })
}

test "a list that's saved again after a different one is tied to no other" {
  with_seven(_ => {
    release(2, everyone)
    save_list("list 1")
    accept_when_held(3, everyone)
    order("rollback", 3)
    expect_seven_hold("2 2 2 2 2 2 2")
    order("rollback", 2)
    expect_seven_hold("1 1 1 1 1 1 1")
  })
}

test "a branch that's renamed loses its last good list" {
  with_overtaken_list(_ => {
    accept("c")
    expect_five_hold("3 3 2 2 1")
    expect branch_row("c")?.last_good == "2"
    io.rename("branches/c", "branches/c2")
    save_plan(five_branch_plan().replace(`"c"`, `"c2"`))
    save_list("D")
    accept_when_held(4, "a b")
    wait(1s)
    expect held("a b c2 d e") == "4 4 4 4 1"

    order("rollback", 4)
    wait(1s)
    expect held("a b c2 d e") == "2 2 none 1 1"
    expect notes("c2") == "has no good list to go back to"
  })
}

const all_but_g = "a b c d e f"

// g goes offline with version 2, which only the others have accepted.
fn leave_g_with_version_2() {
  release(2, all_but_g)
  expect_seven_hold("2 2 2 2 2 2 2")
  take_offline("g")
}

// g misses these versions, and then returns and gets the last of them.
fn keep_g_away(first: Int, last: Int) {
  for number in first..=last { release(number, all_but_g) }
  wait(2s)
  bring_back("g")
  expect becomes_true(30s, () => held("g") == "{last}")
}

type WhileAway = accepts | accepts_what_is_rolled_back | accepts_and_rejects

test "a list that a branch accepted offline is its last good one, though it's been retired" {
  with_seven(process => {
    story = each(WhileAway.all)
    leave_g_with_version_2()
    accept("g.away")
    match story {
      :accepts => {}
      :accepts_what_is_rolled_back => order("rollback", 2)
      :accepts_and_rejects => reject("g.away")
    }

    keep_g_away(3, 22)
    restart(process)
    expect run_command("halt office 2").stderr.contains("isn't in the ledger")
    order("rollback", 22)
    expect_seven_hold("21 21 21 21 21 21 {if story is :accepts { 2 } else { 1 }}")
  })
}

test "a branch that took back its acceptance offline goes back to the list before that" {
  with_seven("--keep 1", _ => {
    release(2, everyone)
    is_reissued = each(false, true)
    if is_reissued {
      order("reissue", 2)
      accept_when_held(3, all_but_g)
    }

    wait(2s)
    take_offline("g")
    reject("g.away")
    keep_g_away(if is_reissued { 4 } else { 3 }, 6)
    order("rollback", 6)
    expect_seven_hold("5 5 5 5 5 5 1")
  })
}

// g has accepted version 2 offline, and that list has left the archive. The others are on 5.
fn with_version_2_only_at_g(scene: fn(HostProcess)) {
  with_seven("--keep 1 --copy-timeout 10s", process => {
    leave_g_with_version_2()
    accept("g.away")
    for number in 3..=5 { release(number, all_but_g) }
    wait(2s)

    // Those are 4 and 5, and the one that g is known to have accepted.
    expect io.list_names("office/state/lists").size == 3
    scene(process)
  })
}

fn path_of_list_2(folder: Str) -> Text { "branches/{folder}/lists/{label(2, "list 2")}.csv" }

test "a branch's own copy of a retired list will do, even after it has moved on from that" {
  with_version_2_only_at_g(_ => {
    bring_back("g")
    accept_when_held(5, "g")
    release(6, "a b c d e f")
    expect_seven_hold("6 6 6 6 6 6 6")
    release(7, "a b")
    wait(2s)
    remove_file(path_of_list_2("g"))
    write_file("branches/g/receipts/{label(5, "list 5")}.rejected", "")
    order("rollback", 6)
    expect_seven_hold("7 7 7 7 7 5 2")
    expect read_file(path_of_list_2("g")) == "list 2"
  })
}

test "a branch isn't left on a bad list for want of a retired one that nobody has" {
  with_version_2_only_at_g(_ => {
    if each(true, false) {
      write_file(path_of_list_2("g.away"), "list X")
    } else {
      remove_file(path_of_list_2("g.away"))
    }

    bring_back("g")
    expect_seven_hold("5 5 5 5 5 5 5")
    expect status().contains("PROBLEM: g's acceptance of 2 doesn't count: there's no whole copy")
    order("rollback", 5)
    expect_seven_hold("4 4 4 4 4 4 1")
    expect not status().contains("PROBLEM")
  })
}

test "a retired list that's still in the archive needs no copy at the branch" {
  with_seven("--keep 1", _ => {
    leave_g_with_version_2()
    accept("g.away")
    write_file(path_of_list_2("g.away"), "list X")
    keep_g_away(3, 3)
    order("rollback", 3)
    expect_seven_hold("2 2 2 2 2 2 2")
    expect read_file(path_of_list_2("g")) == "list 2"
  })
}

test "an acceptance outlasts the deliveries that are made while the archive can't take its list" {
  with_version_2_only_at_g(_ => {
    in_the_way = "office/state/lists/{version.checksum_of("list 2")}"
    write_file("{in_the_way}/file", "")
    bring_back("g")
    expect_seven_hold("5 5 5 5 5 5 5")
    expect status().contains("PROBLEM: g's acceptance of 2 doesn't count: ")
    order("rollback", 5)
    expect_seven_hold("4 4 4 4 4 4 1")

    remove_file("{in_the_way}/file")
    expect_seven_hold("4 4 4 4 4 4 2")
  })
}

test "a branch that hangs as its retired list is read is still heard, and delays only one round" {
  with_version_2_only_at_g(_ => {
    write_file("branches/g.away/receipts/{label(5, "list 5")}.rejected", "")
    bring_back("g")
    set_disk_fault(:stalled(path_of_list_2("g")))
    wait(12s)
    expect rejections(5) == "1" and state(5) == "halted by rejections"
    order("rollback", 5)
    expect_seven_hold("4 4 4 4 4 4 2")

    set_disk_fault(:ok)
    restored = BranchRow { has: "2", accepted_it: "yes", last_good: "2", notes: "rejected 5" }
    expect becomes_true(1m, () => branch_row("g") == restored)
  })
}

test "whatever fails as a branch returns, it still goes back to the list that it accepted" {
  with_version_2_only_at_g(process => {
    bring_back("g")
    simulate(() => wait(1s))
    process.signal(:kill)
    power_loss()
    _ = start_watcher()
    expect_seven_hold("5 5 5 5 5 5 5")
    order("rollback", 5)
    expect_seven_hold("4 4 4 4 4 4 2")
  })
}
