// The real watcher on a simulated machine, with folders and disks that fail.
import file_details
import io
import tasks
import server/scenarios {
  HostProcess, becomes_true, power_loss, remove_file, run_command, set_disk_fault, wait, write_file,
}
import ./chain {
  accept, bring_online, expect_picture, held_label, label, picture, reject, release_everywhere,
  restart, save_list, save_plan, start_watcher, status, with_chain,
}
import ./five { expect_five_hold, with_overtaken_list }
import ./version

with scenarios

test "a hung mount doesn't stop a rollout or a rollback, and is restored when it's back" {
  with_chain(() => {
    _ = start_watcher("--poll 5s")
    release_everywhere("A")
    save_list("B")
    expect_picture("B B B A A A")
    set_disk_fault(:stalled("branches/c"))
    accept("a b")
    expect_picture("B B B B B A")
    expect status().contains("offline: its folder didn't answer in time")
    reject("d e")
    expect_picture("A A B A A A")

    set_disk_fault(:ok)
    expect becomes_true(5m, () => picture() == "A A A A A A")
  })
}

test "a mount that stays hung holds up no later round, and is served soon after it answers" {
  with_chain(() => {
    _ = start_watcher("--poll 20s --look-timeout 1m")
    save_list("A")
    expect_picture("A A A - - -")
    set_disk_fault(:stalled("branches/c"))
    wait(2m)
    save_list("B")
    expect_picture("B B A - - -")
    for prices in ["C", "D", "E"] {
      wait(25s)
      save_list(prices)
      expect becomes_true(3s, () => picture() == "{prices} {prices} A - - -")
    }

    set_disk_fault(:ok)
    expect_picture("E E E - - -")
  })
}

test "a mount that hangs during a delivery is given up on, and the next wave still opens" {
  with_chain(() => {
    _ = start_watcher("--poll 1s --copy-timeout 10s")
    write_file("branches/c/lists/own.csv", "")
    set_disk_fault(:stalled("branches/c/lists"))
    save_list("A")
    expect_picture("A A - - - -")
    accept("a b")
    expect becomes_true(10s, () => picture() == "A A - A A -")
    wait(1s)
    expect status().contains("offline: its folder didn't answer in time")

    set_disk_fault(:ok)
    expect becomes_true(1m, () => picture() == "A A A A A -")
  })
}

test "a branch that can't be written to is reported, and doesn't stop the others" {
  with_chain(() => {
    _ = start_watcher()
    write_file("branches/b/lists", "a file where the folder should be")
    save_list("A")
    expect_picture("A - A - - -")
    expect status().contains("can't be updated: ")
    remove_file("branches/b/lists")
    expect_picture("A A A - - -")
  })
}

test "a link that a branch plants isn't followed into another branch's folder" {
  with_chain(() => {
    _ = start_watcher()
    save_list("A")
    expect_picture("A A A - - -")
    accept("a")
    io.remove_tree("branches/b/receipts")
    file_details.make_symlink("../a/receipts", "branches/b/receipts")
    expect_picture("A A A - - -")
    expect status().contains("offline: branches/b/receipts")
  })
}

const with_z_first = `
  {"waves": [{"branches": ["z", "a"], "required": 2}, {"branches": ["f"], "required": 1}]}
  `

fn with_link(target: Path, scene: fn()) {
  with_chain(() => {
    save_plan(with_z_first)
    file_details.make_symlink(target, "branches/z")
    _ = start_watcher()
    save_list("A")
    scene()
  })
}

test "a link to another branch's folder doesn't make its acceptance count twice" {
  with_link("a", () => {
    expect_picture("A - - - - -")
    accept("a")
    expect_picture("A - - - - -")
    expect status().contains("wave 1 needs 1 more to accept")
    expect status().contains("left out: it has the same folder as a")

    io.remove("branches/z")
    bring_online("z")
    expect becomes_true(5s, () => held_label("z") == label(1, "A"))
    accept("z")
    expect_picture("A - - - - A")
    expect not status().contains("left out")
  })
}

test "a link to a later wave's folder doesn't give that branch the list early" {
  with_link("./f", () => expect_picture("A - - - - -"))
}

test "a link to a folder that no other branch has is followed" {
  with_link("b", () => {
    expect_picture("A A - - - -")
    accept("a b")
    expect_picture("A A - - - A")
  })
}

// A bind mount looks the same, since neither name says whose folder it is.
test "two branches that lead to one folder are both left out" {
  with_link("b", () => {
    expect_picture("A A - - - -")
    io.remove_tree("branches/a")
    file_details.make_symlink("b", "branches/a")
    accept("b")
    wait(5s)
    expect held_label("f") is none
    expect status().contains("wave 1 needs 2 more to accept")
    expect status().count("left out: it has the same folder as") == 2

    io.remove("branches/a")
    expect becomes_true(5s, () => status().contains("wave 1 needs 1 more to accept"))
  })
}

test "a branch whose pointer can't be read is still heard, and is served once that's mended" {
  with_chain(() => {
    _ = start_watcher()
    release_everywhere("A")
    save_list("B")
    expect_picture("B B B A A A")
    io.remove("branches/a/current")
    if each(true, false) {
      write_file("branches/a/current/own", "")
    } else {
      file_details.make_symlink("../b/current", "branches/a/current")
    }

    write_file("branches/a/receipts/{label(2, "B")}.rejected", "too dear")
    wait(3s)
    expect status().contains("halted by rejections")
    expect status().contains("can't be updated: branches/a/current")
    expect not status().contains("offline")

    io.remove_tree("branches/a/current")
    expect_picture("A B B A A A")
    expect not status().contains("can't be updated")
  })
}

test "a branch whose lists can't be looked at is still heard, and loses the list that it rejects" {
  with_chain(() => {
    _ = start_watcher()
    save_list("A")
    expect_picture("A A A - - -")
    io.remove_tree("branches/a/lists")
    file_details.make_symlink("../b/lists", "branches/a/lists")
    wait(3s)
    expect status().contains("can't be updated: branches/a/lists")
    reject("a")
    expect_picture("- A A - - -")
    expect status().contains("halted by rejections")
  })
}

test "a folder in place of prices.csv is reported, and holds up no rollout" {
  with_overtaken_list(_ => {
    io.remove("office/prices.csv")
    io.make_folders("office/prices.csv")
    accept("a b")
    expect_five_hold("3 3 3 3 1")
    expect status().lines().any(line => line.starts_with("PROBLEM") and line.contains("prices.csv"))

    io.remove("office/prices.csv")
    save_list("D")
    expect_five_hold("4 4 3 3 1")
    expect not status().contains("PROBLEM")
  })
}

test "a list that's damaged in the archive isn't delivered" {
  with_chain(offline: "b", () => {
    _ = start_watcher()
    save_list("A")
    expect_picture("A - A - - -")
    write_file("office/state/lists/{version.checksum_of("A")}", "X")
    bring_online("b")
    expect_picture("A - A - - -")
    expect status().contains("is damaged")
  })
}

test "a rollback uses the branch's own copy of a list that's gone from the archive" {
  with_chain(() => {
    _ = start_watcher()
    release_everywhere("A")
    save_list("B")
    expect_picture("B B B A A A")
    remove_file("office/state/lists/{version.checksum_of("A")}")
    reject("a b")
    expect_picture("A A A A A A")
  })
}

type Condition = intact | damaged | missing

fn leave(path: Str, condition: Condition) {
  match condition {
    :intact => {}
    :damaged => write_file(path, "X")
    :missing => remove_file(path)
  }
}

test "a branch gets its list if the archive, its own folder or a new save has a whole copy" {
  with_chain(() => {
    _ = start_watcher()
    save_list("A")
    expect_picture("A A A - - -")
    archived = each(Condition.all)
    own = each(Condition.all)
    is_saved_again = each(false, true)
    leave("office/state/lists/{version.checksum_of("A")}", archived)
    leave("branches/a/lists/{label(1, "A")}.csv", own)
    remove_file("branches/a/current")
    if is_saved_again { save_list("A") }
    wait(5s)

    has_copy = archived is :intact or own is :intact or is_saved_again
    expect_picture(if has_copy { "A A A - - -" } else { "- A A - - -" })
    expect status().contains("can't be updated") == not has_copy
  })
}

fn expect_only(allowed: [Str]) { expect picture().words().all(prices => allowed.has(prices)) }

// A shorter chain has fewer file operations, so that a fault can be tried at more of them.
const two_waves = `
  {"waves": [{"branches": ["a", "b"], "required": 2}, {"branches": ["c"], "required": 1}]}
  `

fn with_list_at_first_wave(scene: fn(HostProcess)) {
  with_chain(() => {
    save_plan(two_waves)
    process = start_watcher()
    save_list("old")
    expect becomes_true(10s, () => picture() == "old old - - - -")
    scene(process)
  })
}

test "whatever fails while a list goes out, it's whole, numbered once and kept to its wave" {
  with_list_at_first_wave(process => {
    save_list("new")
    wait(1500ms)
    simulate(() => wait(1s))
    expect_only(["old", "new", "-"])

    restart(process)
    expect_picture("new new - - - -")
    expect held_label("a") == label(2, "new") and held_label("b") == label(2, "new")
  })
}

test "whatever fails while a wave opens, no receipt is lost" {
  with_list_at_first_wave(process => {
    accept("a b")
    simulate(() => wait(500ms))
    expect_only(["old", "-"])

    restart(process)
    expect_picture("old old old - - -")
  })
}

test "whatever fails during a rollback, it's finished, and never undone once it has begun" {
  with_list_at_first_wave(process => {
    accept("a b")
    save_list("bad")
    expect becomes_true(10s, () => picture() == "bad bad old - - -")
    reject("a b")
    simulate(() => wait(500ms))
    expect_only(["old", "bad", "-"])

    // If a branch was restored, the ledger knows why, without the receipts.
    process.signal(:kill)
    if picture() != "bad bad old - - -" {
      for name in ["a", "b"] {
        remove_file("branches/{name}/receipts/{label(2, "bad")}.rejected")
      }
    }

    power_loss()
    _ = start_watcher()
    expect_picture("old old old - - -")
  })
}

test "an order that races with receipts and a delivery isn't lost" {
  with_list_at_first_wave(_ => {
    simulate(only: [], () => {
      _ = tasks.all(
        () => {
          accept("a b")
          wait(200ms)
        },
        () => {
          wait(50ms)
          expect run_command("rollback office 1").exit_code == 0
        },
      )
    })

    expect_picture("- - - - - -")
  })
}

test "a list that's saved while the disk is full goes out once there's room" {
  with_list_at_first_wave(_ => {
    save_list("new")
    set_disk_fault(:full)
    wait(10s)
    expect picture() == "old old - - - -"
    set_disk_fault(:ok)
    expect_picture("new new - - - -")
  })
}
