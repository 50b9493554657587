import system { FakeDisk }
import ./samples { numbered }

with Fs, Disk, FileInfo, FileControl = FakeDisk.new()

fn online_branch() -> Branch {
  io.make_folders("branches/a/receipts")
  Branch("branches", "a")
}

fn write_receipt(number: version.Number, ending: Str) {
  io.save("branches/a/receipts/{numbered(number).label()}{ending}", "")
}

test "only a file with a receipt's exact name is a receipt" {
  branch = online_branch()
  write_receipt(1, each("", ".", ".accept", ".ACCEPTED", ".csv", ".tmp.accepted", ".rejected~"))
  write_receipt(2, ".accepted")
  write_receipt(3, ".rejected")
  expect branch.look().receipts == [
    Receipt { branch: "a", version: numbered(2), verdict: :accepted },
    Receipt { branch: "a", version: numbered(3), verdict: :rejected("") },
  ]
}

test "nothing is written to the mount point of a branch that has just gone offline" {
  io.make_folders("branches/a")
  expect Branch("branches", "a").deliver(numbered(1), "A") fails io.Error { reason: :missing, .. }
  expect io.list_names("branches/a").is_empty()
}

test "a power cut during a delivery leaves the branch pointed at a whole list" {
  branch = online_branch()
  branch.deliver(numbered(1), "old")
  Disk.power_loss_after = each(0..16)
  is_delivered = {
    branch.deliver(numbered(2), "new")
    true
  } catch _ {
    false
  }

  Disk.restart(each(0..10))

  :readable(some(held), true) = branch.look().pointer else panic("the branch has no list")
  prices = io.read_text("branches/a/lists/{held.label()}.csv")
  expect (held, prices) == (numbered(2), "new")
    or (not is_delivered and (held, prices) == (numbered(1), "old"))
}

test "a power cut doesn't bring back a list that was taken away" {
  branch = online_branch()
  branch.deliver(numbered(1), "A")
  branch.take_list_away()
  Disk.restart(each(0..10))
  expect branch.look().pointer == :readable(none, false)
}

// It may have been written since the branch was looked at.
test "tidying leaves every receipt that could still count" {
  branch = online_branch()
  for number in 1..=4 {
    branch.deliver(numbered(number), "A")
    write_receipt(number, ".rejected")
  }

  branch.tidy(Needs { lists: [numbered(1), numbered(4)], retired: 2, rejectable: [numbered(2)] })
  expect branch.look().receipts.size == 4
  branch.tidy(Needs { lists: [numbered(1), numbered(4)], retired: 2 })
  expect branch.look().receipts.map(receipt => Int(receipt.version.number)) == [1, 3, 4]
  expect io.list_names("branches/a/lists").size == 2
}

test "tidying leaves an acceptance that's awaited, and its list, if that's whole" {
  branch = online_branch()
  list = Version { number: 1, checksum: version.checksum_of("A") }
  (is_awaited, is_accepted, is_whole) = (each(true, false), each(true, false), each(true, false))
  branch.deliver(list, if is_whole { "A" } else { "X" })
  if is_accepted { io.save("branches/a/receipts/{list.label()}.accepted", "") }
  awaited: List<Version> = if is_awaited { [list] } else { [] }
  branch.tidy(Needs { lists: [], retired: 1, rejectable: [list], awaited })

  left = if is_awaited and is_accepted and is_whole { 1 } else { 0 }
  expect branch.look().receipts.size == left and io.list_names("branches/a/lists").size == left
}

test "tidying clears away what a save that was killed left behind" {
  branch = online_branch()
  branch.deliver(numbered(1), "A")
  io.save("branches/a/lists/.{numbered(2).label()}.csv.3facefcdb439d668.saving~", "half")
  branch.tidy(Needs { lists: [numbered(1)], retired: 0 })
  expect io.list_names("branches/a/lists") == ["{numbered(1).label()}.csv"]
}
