// A newer list that can't be copied to a branch, with the real watcher on a simulated machine.
import io
import server/scenarios { becomes_true, remove_file, set_disk_fault, wait, write_file }
import ./chain { held_label, label, order, picture, reject, restart, save_list, start_watcher }
import ./five { expect_five_hold, overtake, quickly, with_overtaken_list, with_second_list }
import ./rows { notes }
import ./version

with scenarios

fn copy_of_4() -> Text { "branches/a/lists/{label(4, "D")}.csv" }

// An empty folder is in the way, which tidying could remove.
fn block_copy_of_4() { io.make_folders("branches/a/lists/{label(4, "D")}.csv") }

// Version 3 becomes bad for a, in one of the two ways.
fn spoil_version_3() {
  if each(true, false) { order("rollback", 3) } else { reject("a") }
}

fn expect_waiting_for_4(name: Str) {
  expect notes(name).contains("can't be updated") and notes(name).contains("; due version 4")
}

test "a branch goes back from a bad list while a newer one is blocked, and then gets that" {
  with_overtaken_list(process => {
    block_copy_of_4()
    save_list("D")
    expect_five_hold("3 4 2 2 1")
    spoil_version_3()
    expect_five_hold("2 4 2 2 1")
    expect_waiting_for_4("a")
    restart(process, quickly)
    expect_five_hold("2 4 2 2 1")
    expect_waiting_for_4("a")

    io.remove("branches/a/lists/{label(4, "D")}.csv")
    expect_five_hold("4 4 2 2 1")
    expect not notes("a").contains("can't be updated")
  })
}

test "a branch with no good list loses the bad one while a newer one is blocked" {
  with_overtaken_list(_ => {
    block_copy_of_4()
    save_list("D")
    expect_five_hold("3 4 2 2 1")
    for number in [1, 2] { order("rollback", number) }
    spoil_version_3()
    expect_five_hold("none 4 none none none")
    expect_waiting_for_4("a")
  })
}

test "branches go back to their own copies while a newer list is lost from the archive" {
  with_overtaken_list(process => {
    process.signal(:kill)
    order("rollback", 3)
    order("reissue", 2)
    archived = "office/state/lists/{version.checksum_of("B")}"
    if each(true, false) { remove_file(archived) } else { write_file(archived, "X") }
    _ = start_watcher(quickly)
    expect_five_hold("2 2 2 2 1")
    expect picture() == "B B B B A -"
    for name in ["a", "b"] { expect_waiting_for_4(name) }
  })
}

test "a branch gets a newer list though it can't get its last good one" {
  with_overtaken_list(_ => {
    block_copy_of_4()
    save_list("D")
    remove_file("office/state/lists/{version.checksum_of("B")}")
    remove_file("branches/a/lists/{label(2, "B")}.csv")
    spoil_version_3()
    expect_five_hold("3 4 2 2 1")
    io.remove("branches/a/lists/{label(4, "D")}.csv")
    expect_five_hold("4 4 2 2 1")
  })
}

test "a branch goes back from a bad list though the copy of a newer one keeps hanging" {
  with_second_list("--copy-timeout 2s", _ => {
    overtake()

    // The watcher compares a file of the right size with the list, and that read hangs.
    write_file(copy_of_4(), "X")
    set_disk_fault(:stalled(copy_of_4()))
    save_list("D")

    // The list goes bad during the copy, or in the pause after it has timed out.
    wait(each(1s, 4s))
    spoil_version_3()
    wait(1s)
    expect_five_hold("2 4 2 2 1")
    expect_waiting_for_4("a")

    // The copy isn't tried again until the pause is over.
    set_disk_fault(:ok)
    wait(5s)
    expect held_label("a") == label(2, "B")
    expect becomes_true(30s, () => held_label("a") == label(4, "D"))
  })
}
