// What the real watcher does when its ledger is lost, on a simulated machine.
import server/scenarios {
  CommandResult, HostProcess, becomes_true, power_loss, read_file, remove_file, run_command,
  set_disk_fault, wait, write_file,
}
import ./chain {
  accept, expect_picture, held_label, label, order, picture, reject, release_everywhere, restart,
  save_list, save_plan, start_watcher, status, with_chain,
}
import ./five { expect_five_hold, quickly, with_overtaken_list }
import ./rows { BranchRow, branch_row, state, version_row }

with scenarios

const ledger_path = "office/state/ledger.json"
const rescued_path = "office/state/ledger.rescued.json"

fn saved_ledger() -> Text { read_file(ledger_path) else panic("there's no ledger") }

// Version 1 is everywhere, 2 was rolled back, and 3 is at the first wave.
fn with_history(scene: fn(HostProcess)) {
  with_chain(() => {
    process = start_watcher()
    release_everywhere("A")
    release_everywhere("B")
    order("rollback", 2)
    save_list("C")
    expect_picture("C C C A A A")
    scene(process)
  })
}

// The watcher has to say what's wrong, change nothing, and go on from its own copy when it's told.
fn expect_rescue(problem: Str) {
  reject("a b")
  wait(5s)
  expect status().contains("PROBLEM: {problem}")
  expect status().count("PROBLEM") == 1
  expect status().contains("rolled back by the operator")
  expect io.list_names("office/state/lists").size == 3
  expect picture() == "C C C A A A"

  io.rename(rescued_path, ledger_path)
  expect_picture("A A A A A A")
  expect not status().contains("PROBLEM")
}

test "a ledger that's removed under the watcher is reported, and nothing is forgotten" {
  with_history(_ => {
    remove_file(ledger_path)
    expect_rescue("state/ledger.json is missing")
  })
}

test "a ledger that's damaged under the watcher is reported, and nothing is forgotten" {
  with_history(_ => {
    write_file(ledger_path, each("", "\{", "\{}"))
    expect_rescue("state/ledger.json is damaged")
  })
}

test "a ledger from before a rollback, a receipt or a list isn't believed by a running watcher" {
  with_chain(() => {
    _ = start_watcher()
    var backups = List<Text>()
    release_everywhere("A")
    backups.push(saved_ledger())
    release_everywhere("B")
    wait(3s)
    backups.push(saved_ledger())
    order("rollback", 2)
    save_list("C")
    expect_picture("C C C A A A")
    backups.push(saved_ledger())
    accept("c")
    wait(3s)
    backups.push(saved_ledger().replace(`{"rolled_back":"operator"}`, `"active"`))

    write_file(ledger_path, backups[each(0..4)])
    expect_rescue("state/ledger.json has lost what the watcher saved there")
  })
}

fn copy_state(from: Path, to: Path) {
  io.make_folders("{to}/lists")
  io.copy_file("{from}/ledger.json", "{to}/ledger.json")
  for name in io.list_names("{from}/lists") {
    io.copy_file("{from}/lists/{name}", "{to}/lists/{name}")
  }
}

test "restoring an older backup of state/ puts the later waves back on older prices" {
  with_overtaken_list(first => {
    first.signal(:kill)
    copy_state("office/state", "backup")
    second = start_watcher(quickly)
    save_list("D")
    expect_five_hold("4 4 2 2 1")
    save_list("E")
    for wave in ["a b", "c d", "e"] {
      wait(1s)
      accept(wave)
    }

    expect_five_hold("5 5 5 5 5")
    second.signal(:kill)
    io.remove_tree("office/state")
    copy_state("backup", "office/state")
    _ = start_watcher(quickly)
    expect_five_hold("4 4 1 1 1")
    expect picture() == "E E A A A -"
  })
}

test "a rescued copy that wasn't needed isn't left to undo a later rollback" {
  with_history(_ => {
    io.rename(ledger_path, "aside")
    expect becomes_true(5s, () => read_file(rescued_path) is not none)
    io.rename("aside", ledger_path)
    order("rollback", 3)
    expect_picture("A A A A A A")
    expect read_file(rescued_path) is none
  })
}

test "a rescued copy stays only while it has something that the ledger lacks" {
  with_history(process => {
    older = saved_ledger()
    accept("a")
    wait(3s)
    newest = saved_ledger()
    remove_file(ledger_path)
    expect becomes_true(5s, () => read_file(rescued_path) is not none)
    process.signal(:kill)

    is_behind = each(true, false)
    write_file(ledger_path, if is_behind { older } else { newest })
    remove_file("branches/a/receipts/{label(3, "C")}.accepted")
    if each(true, false) {
      order("halt", 3)
    } else {
      _ = start_watcher()
      wait(3s)
    }

    expect read_file(rescued_path) == if is_behind { some(newest) } else { none }
  })
}

test "a running watcher doesn't start afresh when all of its state is emptied" {
  with_history(_ => {
    io.remove_tree("office/state")
    io.make_folders("office/state/lists")
    save_list("D")
    wait(5s)
    expect_picture("C C C A A A")
    expect status().contains("PROBLEM: state/ledger.json has lost")
    expect read_file(ledger_path) is none
  })
}

test "when state/ is lost under the watcher, nothing starts until its own copy is renamed" {
  with_overtaken_list(process => {
    order("rollback", 3)
    expect_five_hold("2 2 2 2 1")
    io.rename("office/state", "aside")
    wait(1s)
    expect read_file(rescued_path) is not none
    expect status().contains("rename state/ledger.rescued.json to ledger.json")

    process.signal(:kill)
    for command in ["watch office branches", "halt office 2"] {
      refused = run_command(command)
      expect refused.exit_code == 1 and refused.stderr.contains("ledger.rescued.json")
    }

    expect_five_hold("2 2 2 2 1")
    io.rename(rescued_path, ledger_path)
    _ = start_watcher(quickly)
    expect_five_hold("2 2 2 2 1")
    expect state(3) == "rolled back by the operator"
    expect branch_row("a") == BranchRow { has: "2", accepted_it: "yes", last_good: "2" }
    expect version_row(4) is none
    save_list("D")
    expect_five_hold("4 4 2 2 1")
  })
}

// These are what can go missing, besides the ledger.
type Loss = nothing_else | lists | folder_of_lists | contents | folder | folder_moved

fn lose_ledger_and(loss: Loss) {
  match loss {
    :nothing_else => {}
    :lists => for name in io.list_names("office/state/lists") {
      io.remove("office/state/lists/{name}")
    }
    :folder_of_lists => io.remove_tree("office/state/lists")
    :contents => for name in io.list_names("office/state") { io.remove_tree("office/state/{name}") }
    :folder => return io.remove_tree("office/state")
    :folder_moved => return io.rename("office/state", "aside")
  }

  io.remove(ledger_path)
}

// A branch that hangs makes the first round last, so the new watcher has saved nothing yet.
fn restart_into_first_round(process: HostProcess) -> HostProcess {
  process.signal(:kill)
  set_disk_fault(:stalled("branches/f"))
  restarted = start_watcher()
  wait(1s)
  restarted
}

test "whatever is lost with the ledger, and whenever, no rollback is forgotten" {
  with_history(first => {
    order("rollback", 3)
    expect_picture("A A A A A A")
    is_early = each(false, true)
    process = if is_early { restart_into_first_round(first) } else { first }
    lose_ledger_and(each(Loss.all))
    if is_early { set_disk_fault(:ok) }
    wait(3s)
    expect status().contains("rename state/ledger.rescued.json") and read_file(ledger_path) is none

    is_restarted = each(false, true)
    if is_restarted { process.signal(:kill) }
    expect start_watcher().wait_for_exit(1s) == 1
    for command in ["halt office 1", "reissue office 3"] {
      expect run_command(command).exit_code == 1
    }

    io.rename(rescued_path, ledger_path)
    if is_restarted { _ = start_watcher() }
    expect_picture("A A A A A A")
    expect state(3) == "rolled back by the operator" and not status().contains("PROBLEM")
    second = start_watcher()
    expect second.wait_for_exit(1s) == 1 and second.stderr().contains("another watcher")
    save_list("D")
    expect_picture("D D D A A A")
    expect held_label("a") == label(4, "D")
  })
}

test "losing state/ wakes the watcher, and so does renaming its copy in the new folder" {
  with_history(first => {
    restart(first, "--poll 1h")
    wait(5s)
    lose_ledger_and(each(Loss.folder, Loss.folder_moved))
    wait(1s)
    io.rename(rescued_path, ledger_path)
    wait(1s)
    expect not status().contains("PROBLEM")
  })
}

test "a watcher that has released nothing has nothing to rescue" {
  with_chain(() => {
    _ = start_watcher()
    wait(3s)
    io.remove_tree("office/state")
    save_list("A")
    expect_picture("A A A - - -")
  })
}

test "a watcher that can't make state/ again says to leave it running, and keeps trying" {
  with_history(_ => {
    io.remove_tree("office/state")
    write_file("office/state", "a file where the folder should be")
    wait(3s)
    expect status().contains("Leave the watcher running")
    remove_file("office/state")
    wait(3s)
    expect read_file(rescued_path) is not none and not status().contains("Leave the watcher")
  })
}

test "when state/lists is lost under the watcher, lists are still mended and released" {
  with_overtaken_list(_ => {
    io.remove_tree("office/state/lists")
    save_list("C")
    accept("a b")
    expect_five_hold("3 3 3 3 1")
    expect version_row(4) is none

    io.remove_tree("office/state/lists")
    save_list("D")
    expect_five_hold("4 4 3 3 1")
    expect not status().contains("PROBLEM")
  })
}

test "whatever else is lost from state/, a watcher that has its ledger goes on by itself" {
  with_history(_ => {
    for name in io.list_names("office/state") {
      if name != "ledger.json" and each(false, true) { io.remove_tree("office/state/{name}") }
    }

    wait(each(0s, 3s))
    prices = each("C", "D")
    save_list(prices)
    expect_picture("{prices} {prices} {prices} A A A")
    accept("a b")
    expect_picture("{prices} {prices} {prices} {prices} {prices} A")
    expect not status().contains("PROBLEM") and start_watcher().wait_for_exit(1s) == 1
  })
}

test "each loss is reported in its own words, and so is what to do about it" {
  with_chain(() => {
    expect run_command("halt office 1").stderr
      == "price-waves: \"office/state/\": no such file or folder\n"

    process = start_watcher()
    release_everywhere("A")
    io.remove_tree("office/state")
    write_file("office/state", "a file where the folder should be")
    wait(3s)
    expect status().contains("PROBLEM: state/ledger.json is missing, and so is its folder. Leave ")

    remove_file("office/state")
    wait(3s)
    advice = "rename state/ledger.rescued.json to ledger.json"
    expect status().contains(
      "PROBLEM: state/ledger.json has lost what the watcher saved there. "
        + "To go on from the watcher's own copy, {advice}\n"
    )

    process.signal(:kill)
    expect run_command("halt office 1").stderr
      == "price-waves: state/ledger.json is missing. To go on, {advice}\n"
  })
}

test "without its ledger, an office that has released lists takes no watcher and no order" {
  with_history(process => {
    process.signal(:kill)
    remove_file(ledger_path)
    command = each("watch office branches", "rollback office 3", "reissue office 3")
    expect run_command(command) == CommandResult {
      exit_code: 1,
      stderr: "price-waves: state/ledger.json is missing, though state/lists has lists\n",
    }

    expect read_file(ledger_path) is none and io.list_names("office/state/lists").size == 3
  })
}

test "whatever fails as the first list is taken in, the ledger isn't thought to be lost" {
  with_chain(() => {
    save_plan(`{"waves": [{"branches": ["a"], "required": 1}]}`)
    save_list("A")
    process = start_watcher("--poll 1h --settle 1ms")
    simulate(() => wait(300ms))
    process.signal(:kill)
    power_loss()
    _ = start_watcher()
    expect becomes_true(10s, () => held_label("a") == label(1, "A"))
  })
}

// An order that was killed before its last sync leaves a ledger that a power cut would undo.
test "a watcher saves the ledger that it finds once more, and then only when it changes" {
  with_history(first => {
    first.signal(:kill)
    found = io.stat(ledger_path)
    _ = start_watcher()
    wait(1s)
    saved = io.stat(ledger_path)
    wait(5s)
    expect saved != found and io.stat(ledger_path) == saved
  })
}

test "the first list isn't archived without a ledger, even if the empty one was removed" {
  with_chain(() => {
    _ = start_watcher()
    wait(3s)
    remove_file(ledger_path)
    save_list("A")
    expect_picture("A A A - - -")
  })
}
