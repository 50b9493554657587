# Notes

No question about the spec is open. README.md explains the words that are used here.

## Rules that must always hold
1. No branch gets a list before its wave opens. A wave opens only after the required number of branches in the wave before it have accepted that exact version and, unless it's hurried, each passed a whole trial of it.
2. A receipt or a trial never counts toward a newer version than its own, even a reissue, which earns every wave again.
3. A version is halted, and rolled back, as soon as a wave's rejections reach the plan's limits.
4. A version that was rolled back is never sent again, nor a version to a branch that rejected it. Rolling back or rejecting a reissue never leaves that branch on a version that it copied. A halted version goes to no new branch.
5. A rollback gives each branch the last good list that it accepted, even if the branch is offline at the time, and however long it was away. A newer list that can't be delivered never keeps a branch on a bad one. If it has a last good list, but neither that nor a newer one can be delivered, it stays on the bad one and is reported.
6. A new list never goes to more than 64 further branches before receipts and orders are read again, other than to take them off a bad list.
7. A branch is never pointed at half a list.
8. A branch that's offline or hung doesn't stop the others from being served.
9. Time when a branch was found offline or didn't have the list, or when the watcher was down, never counts toward its silence.
10. A folder counts for only one branch at a time.
11. A crash or a power cut loses no receipt and undoes no rollback.
12. A ledger that's lost is never taken for an empty one, unless state/lists is empty too, there's no state/ledger.rescued.json, and the watcher has been restarted.
13. A reissue never overtakes a version that's newer than the one named, unless that has been halted or rolled back. One that's refused changes nothing.
14. Whether a saved list counts as new never depends on its file's time. A list that was the newest when an earlier version was reissued is never released from prices.csv until a different one has been, even after a restart.
15. No link leads a read or a write out of OFFICE or BRANCHES. package.stet has to say `may edit anything` for the sake of rule 8, so the tests of this rule have to stay.

## Other rules

### Saved lists and plans
- prices.csv counts as saved once it has stayed the same for `--settle`, and nobody has it open for writing. If it stays open, the status file says so. A list that's replaced before then, or while the watcher is down, is never released.
- Linux can't say whether prices.csv is open if it's on a network share, or if it's another user's and the watcher isn't root. The watcher then goes by inotify and `--settle`. So half a list can be released if its writer pauses for longer, and is on another machine, writes through a link, or began before the watcher did. And a list is held back, and reported, if only its modification time is set after it's closed.
- An empty list isn't released, and nor is one with the same bytes as the newest version, even if that was rolled back. Any other save that rule 14 allows is a new version, and rolling it back leaves earlier versions with the same bytes alone.
- Each version keeps the plan that it started with. While the plan is invalid, a new list waits and `reissue` is refused, but earlier rollouts and the other orders go on.

### Receipts and orders
- A branch that both accepts and rejects a version has rejected it. Removing a receipt doesn't take it back.
- After `resume`, the earlier rejections still count toward the limits, but only a new one halts again.
- `reissue` neither reads nor writes prices.csv, and doesn't check that its list is still in state/lists.
- When a reissue is rolled back, the status file shows the versions that it copied as `rolled back with version N`, unless they already had a reason. Nothing passes forward to a reissue, and acceptances and halts pass in neither direction.
- `hurry` can't be undone. Whatever that version's state is from then on, it ends with `(hurried)`.

### Trials and deadlines
- A `trial_seconds` of 0 is no trial, so `check` doesn't print it. Neither time may be `null`.
- A receipt's file time has no bearing on a trial. A branch that has passed no longer counts if it rejects the version.
- An acceptance counts toward the branch's last good list at once, and retiring doesn't wait for the last wave's trial.
- The time in `on trial until TIME` is the earliest that enough could pass, even if that counts on a branch that's offline.
- A deadline applies even to a version that's halted or overtaken. If a silent branch later writes a rejection of its own, that reason is shown instead.
- For a trial or a deadline, a branch is on a version if `current` names it and that list is in its folder. The wait for an answer starts when the list is delivered. It also starts again if the branch is left out, or its `current` can't be read. A failure to deliver some other list doesn't interrupt it.

### Deliveries
- Retries go in batches too, and so does the first list after starting afresh. A batch in which every copy fails doesn't count, and a branch whose copy failed goes behind the others. A batch that has been decided on is still delivered after a halt or a rollback, and a rollback then restores it.
- A folder that hangs delays one round by `--look-timeout` or `--copy-timeout`, for every 64 that hang together. It's then left alone until it answers, and for at least 30 seconds, which grows to 5 minutes if it keeps timing out. But if the branch has a list, and what hung was the copy of one that isn't its last good list, only such copies wait out that pause. Once the folder answers, it's looked at and can be restored, and the status file says that it can't be updated.
- A list that's rolled back is also taken from a branch that was never sent it, such as one whose folder was copied from another's.
- If `current` or its list goes missing from a branch's folder, the branch is sent what it's due again. A list that's damaged there after its delivery isn't noticed.
- If `current` can't be read, as when it's a folder or a link, the branch's receipts still count. The status file says that it can't be updated, and it's sent nothing, not even a rollback, until that's mended. Replacing `current` would mean guessing what the branch holds.
- A branch's folder keeps its current, previous and last good lists, and a retired one whose acceptance is yet to be heard. Each delivery removes the others, and their receipts if they're retired.

### Retired versions
- Each reissue counts as one of the `--keep` newer versions. No version waits to be retired for a branch that hasn't answered, and the archive keeps no retired list for such a branch.
- A branch that holds a retired list which it never accepted goes back to its last good one, or to none. The status file may not know whether a branch accepted a retired list, and then shows `?`.
- When a branch turns out to have accepted a retired list, its own copy is taken back into state/lists, if that's needed and its checksum matches. The branch needn't still be pointed at it. Reading it may take up to `--copy-timeout`, after which the branch is treated as hung, though its other receipts count. If there's no whole copy, the acceptance doesn't count, and the status file says so.
- By rejecting retired lists, a branch can go back one list further than its last good one. Older ones are forgotten, so a branch that loses both has no list.

### state/
- Nothing is delivered, not even a rollback, while the ledger can't be read or saved. The watcher keeps trying, and removes no list meanwhile.
- state/ledger.rescued.json is removed once a saved ledger has all that's in it.
- If a list is lost or damaged in state/lists, a branch that has a whole copy is still pointed at that. Any other can't be updated to it. Saving the newest list again mends its copy.
- A running watcher makes state/lists and state/watcher.lock again in its next round, if they go missing.
- The rules on reissues apply to an earlier release's ledger as soon as it's read. So a version whose reissue had been rolled back is rolled back then, and its branches are restored. But one that had already been retired is tied to no reissue, is still restored after that's rolled back, and takes no acceptances.

### Links and mounts
- status.txt can't be a link at all, and no link inside a branch's folder is followed. For a branch's folder that's outside BRANCHES, use a bind mount.
- A branch whose folder is a link to another branch's is left out: it's sent nothing and no receipt counts for it. If two branches have one folder in any other way, as by a bind mount, both are left out. The status file says so.
- Receipts that are copied or moved to another branch's folder count for that branch too. So do those in a share that's mounted twice, if Linux shows it as two disks.
