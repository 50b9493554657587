// The real watcher on a simulated machine, with folders and disks that fail.
import file_details
import io
import server/scenarios {
  becomes_true, main_host, read_file, remove_file, set_disk_fault, wait, write_file,
}
import ./chain {
  accept, bring_online, expect_picture, picture, reject, release_everywhere, save_list,
  start_watcher, status, with_chain,
}

import ./version

with scenarios

test "a hung mount doesn't stop a rollout or a rollback, and is restored when it's back" {
  with_chain(() => {
    _ = start_watcher("--poll 5s")
    release_everywhere("A")
    save_list("B")
    expect_picture("B B B A A A")
    set_disk_fault(:stalled("branches/c"))
    accept("a b")
    expect_picture("B B B B B A")
    expect status().contains("offline: its folder didn't answer in time")
    reject("d e")
    expect_picture("A A B A A A")

    set_disk_fault(:ok)
    expect becomes_true(5m, () => picture() == "A A A A A A")
  })
}

test "a branch that can't be written to is reported, and doesn't stop the others" {
  with_chain(() => {
    _ = start_watcher()
    write_file("branches/b/lists", "a file where the folder should be")
    save_list("A")
    expect_picture("A - A - - -")
    expect status().contains("can't be updated: ")
    remove_file("branches/b/lists")
    expect_picture("A A A - - -")
  })
}

test "a link that a branch plants isn't followed into another branch's folder" {
  with_chain(() => {
    _ = start_watcher()
    save_list("A")
    expect_picture("A A A - - -")
    accept("a")
    io.remove_tree("branches/b/receipts")
    file_details.make_symlink("../a/receipts", "branches/b/receipts")
    expect_picture("A A A - - -")
    expect status().contains("offline: branches/b/receipts")
  })
}

test "a list that's damaged in the archive isn't delivered" {
  with_chain(offline: "b", () => {
    _ = start_watcher()
    save_list("A")
    expect_picture("A - A - - -")
    write_file("office/state/lists/{version.checksum_of("A")}", "X")
    bring_online("b")
    expect_picture("A - A - - -")
    expect status().contains("is damaged")
  })
}
