# Notes

## Settled questions
The owner has confirmed these answers.

- **What makes a list "good"?** It hasn't been rolled back, and the branch in question hasn't rejected it or a reissue of it. So a list that was halted, or overtaken by a newer one, is still good for a branch that accepted it.
- **When does the watcher halt, and when does it roll back?** Each wave has a number of rejections for each. Unless the plan says otherwise, one halts the rollout and two roll it back.
- **Is silence a rejection?** Only in a wave that has `answer_seconds`, and only from a branch that's online and has the list. Any other wave waits for its acceptances for as long as it takes. There, a list that stops a branch's system from writing any receipt stays until someone rolls it back or saves another.
- **What does a rollback give a branch that never accepted a good list?** Nothing. The bad list is taken away.
- **Does a rollback give a branch a good list that it missed while offline?** No, only one that it accepted. It catches up with the next list.
- **Can late rejections roll back a list that's already everywhere?** Yes. With the default limits, two from any one wave do.
- **What happens to a rollout when a newer list is saved?** It opens no more waves, even if the newer list is later rolled back. If lists are always saved faster than they roll out, the last waves get none of them.
- **Should the watcher put back a ledger that's lost?** It doesn't, since the lost one may have had a rollback that it hadn't read yet. It stops delivering until the operator renames its copy.
- **What tells one branch from another?** Its folder. Two names for one folder are noticed, but receipts that are copied or moved to another branch's folder count for that branch too. So do those in a share that's mounted twice, if Linux shows it as two disks.
- **Should a retired version take acceptances?** Yes, if it had reached the branch's wave and is still good for it. They count toward that branch's last good list, and nothing else. Versions are still retired on time, and the archive keeps no list for a branch that hasn't answered.
- **What if Linux can't say whether prices.csv is open?** That's so when it's another user's, unless the watcher is root, or on a network share. The watcher then goes by inotify and `--settle`. So half a list can be released if its writer pauses for longer, and is on another machine, writes through a link, or began before the watcher did. And a list is held back, and reported, if only its modification time is set after it's closed. The alternative is to take only lists that are renamed into place.
- **Should a `current` that can't be read be replaced?** It isn't, so that branch stays on a list that's been rolled back until someone acts on the status file. Replacing it would mean guessing what the branch holds.
- **Should a running watcher notice a backup that only lacks a halt?** It can't tell that from `resume`, so the rollout goes on. The ledger would have to count its orders.
- **May package.stet say `may edit anything`?** Yes, since a hung mount mustn't stop a rollback. The tests that no link leads out of OFFICE or BRANCHES have to stay.
- **What if a branch accepted a retired list, and there's no whole copy of it left?** The acceptance doesn't count, and the status file says so. A rollback gives the branch the good list before that one.
- **How far back can a branch go by rejecting retired lists?** One list further than its last good one. Older ones are forgotten, so a branch that loses both has no list. Going further would keep more lists in the archive.
- **Do the rules on reissues apply to a ledger that an earlier release wrote?** Yes, as soon as it's read. So a version whose reissue had been rolled back is rolled back then, and its branches are restored. But a version that had already been retired is tied to no reissue, and is still restored after that's rolled back, since the ledger has nothing older to give. It takes no acceptances either.
- **Should setting the clock forward shorten a trial?** It does. A trial has to run on while the watcher is down, so it goes by the machine's clock, and the watcher can't tell a clock that jumped from time that passed. A running watcher could also time the trials that it started itself, but a restart would lose that.
- **If one version is reissued twice, does the second reissue count as copying the first?** It does. Say that 2 is reissued as 4, which is halted, and then again as 5. Rolling back 5 takes both 2 and 4 with it, and a branch that rejects 5 gets neither. Otherwise a branch that had accepted 4 would go back to the very same prices.
- **After an earlier version is reissued, should saving the list that it replaced release that again?** No. Those bytes are ignored until a different list has been released from prices.csv, whatever the file's time. To send them on purpose, use `reissue`.

## Rules that must always hold
1. A wave opens only after the required number of branches in the wave before it have accepted that exact version, and no branch gets a list before its wave opens.
2. A late receipt for an older list never counts toward a newer one, even its reissue.
3. A rollback gives each branch the last good list that it accepted, even if the branch is offline at the time, and however long it was away.
4. A version that was rolled back is never sent again, nor a version to a branch that rejected it. A halted version goes to no new branch.
5. A branch is never pointed at half a list.
6. An offline branch doesn't stop the others from being served.
7. A crash or a power cut loses no receipt and undoes no rollback.
8. A version is halted, and rolled back, as soon as a wave's rejections reach the plan's limits.
9. A folder counts for only one branch at a time.
10. A ledger that's lost is never taken for an empty one, unless state/lists is empty too, there's no state/ledger.rescued.json, and the watcher has been restarted.
11. Rolling back or rejecting a reissued list never leaves that branch on a version that it copied.
12. Unless a version is hurried, no wave opens until enough branches in the wave before it have each passed a whole trial of that exact version.
13. Time when a branch was found offline or didn't have the list, or when the watcher was down, never counts toward its silence.
14. Hurrying never opens a wave without the required acceptances.
15. A reissue never overtakes a version that's newer than the one named, unless that has been halted or rolled back.
16. A reissued list earns every wave again, with its own acceptances and trials.
17. A refused reissue changes nothing.
18. A list that was the newest when an earlier version was reissued is never released from prices.csv until a different one has been, even after a restart.
19. Whether a saved list counts as new never depends on its file's time.
20. A newer list that can't be delivered never keeps a branch on one that's rolled back, or that it rejected.
21. A new list never goes to more than 64 further branches before receipts and orders are read again, other than to take them off a bad list.

## Other rules
- prices.csv counts as saved once it has stayed the same for `--settle`, and nobody has it open for writing. If it stays open, the status file says so. A list that's replaced before then, or while the watcher is down, is never released.
- An empty list isn't released, and nor is one with the same bytes as the newest version, even if that was rolled back. Nor is one that rule 18 holds back. Any other save is a new version that needs its own receipts, and rolling it back leaves earlier versions with the same bytes alone.
- `reissue` takes any version that isn't retired, in any state, if every version after it is halted or rolled back. Otherwise it's refused, and names the newest that isn't. It changes no other version's state, and neither reads nor writes prices.csv.
- A reissue is the same list as the version that it copied, and so on back, and as any earlier reissue of those. All of them count as versions that it copied, but other lists that came in between don't. When it's rolled back, the status file shows those as "rolled back with version N", unless they already had a reason. A branch's rejection of it counts only toward its own limits. Nothing passes forward, and acceptances and halts pass in neither direction.
- Each version keeps the plan that it started with, including its times. While the plan is invalid, a new list waits and earlier rollouts go on. A branch that's dropped from the plan is served until the last version that names it is retired.
- A branch that both accepts and rejects a version has rejected it, and gets its last good list at once. Removing a receipt doesn't take it back.
- After `resume`, the earlier rejections still count toward the limits, but only a new one halts again.
- A branch's trial starts when its acceptance of that exact version is first recorded, whatever the receipt's file time. It passes when a round that begins at least `trial_seconds` later finds it online and on that version, with no rejection. It then stays passed unless it rejects the version. Trials run on during a halt and while the watcher is down, and a reissue starts afresh.
- A trial delays only the next wave, or on the last wave the word `complete`. An acceptance counts toward the branch's last good list at once, and retiring doesn't wait for the last wave's trial.
- While enough have accepted but too few have passed, the status file shows `wave 1 on trial until TIME`, the earliest that enough could pass, even if that counts on a branch that's offline. From the first round after that time, it shows `wave 1 needs N more to pass the trial`.
- A branch is silent once it has been online and on a version for its wave's `answer_seconds` without a break, and has written no receipt for it. That's a rejection in every way, with a reason such as `no answer in 600 s`. If the branch later writes a rejection of its own, that reason is shown instead. The deadline applies to any version that isn't retired, even one that's halted, overtaken or hurried.
- For a trial or a deadline, a branch is on a version if `current` names it and that list is in its folder. The wait for an answer starts when the list is delivered. It starts again after a restart, or if the branch is found offline, left out, without the list or with a `current` that can't be read. A failure to deliver some other list doesn't interrupt it.
- `hurry` waives a version's trials in every wave, and nothing else. It's refused unless the version is the newest and isn't rolled back. It can't be undone, and doesn't pass to a reissue. Whatever that version's state is from then on, it ends with `(hurried)`.
- A `trial_seconds` of 0 is no trial, so `check` doesn't print it. Neither time may be `null`.
- A branch that returns gets the newest list that has reached its wave. It skips one that's halted, or that was overtaken before its last wave opened.
- A wave gets its list 64 branches at a time, and receipts and orders are read between batches. That includes retries, and the first list after starting afresh. A batch in which every copy fails doesn't count, and a branch whose copy failed goes behind the others. A branch on a bad list never waits for a batch, even if what it gets is a new list. A batch that has been decided on is still delivered after a halt or a rollback, and a rollback then restores it.
- A folder that hangs delays one round by `--look-timeout` or `--copy-timeout`, for every 64 that hang together. It's then left alone until it answers, and for at least 30 seconds, which grows to 5 minutes if it keeps timing out. But if the branch has a list, and what hung was the copy of one that isn't its last good list, only such copies wait out that pause. Once the folder answers, it's looked at and can be restored, and the status file says that it can't be updated.
- A branch on a list that's rolled back, or that it rejected, gets the newer list that it's due. If that can't be delivered, it gets its last good list meanwhile, or has the bad one taken away if it has none. If it has a last good list, but neither that nor a newer one can be delivered, it stays on the bad one. The status file says that it can't be updated until it has what it's due. A branch whose list is still good keeps it. A retired list counts as bad unless the ledger remembers that it's good for that branch.
- Nothing is delivered, not even a rollback, while the ledger can't be read or saved. The watcher keeps trying.
- The ledger is lost if it's damaged, or if it's missing while state/lists has lists or state/ledger.rescued.json is there. The watcher then won't start, and orders are refused. One that's running reports it, removes nothing, and writes its own copy to state/ledger.rescued.json, which is removed once a saved ledger has all that's in it. If it can't write that, it says to leave it running. Losing all of state/ is no different. It does the same if the ledger is replaced by one that lacks a version, a receipt, a passed trial, a `hurry` or a rollback, so restart it to go back to a backup. To start afresh, stop the watcher and remove all of state/. Either way, prices.csv is then released unless it's that ledger's newest version or one of its reissues holds it back, even if it had been rolled back.
- A version is retired once `--keep` newer ones have opened their last wave and not been rolled back, but only along with its last reissue. Each reissue counts as one of the newer ones. Versions are retired in order, so those between a version and its last reissue wait too, and so do their own reissues. A retired version takes no orders, but is still restored to a branch whose last good list it is. If that branch rejects it, no other branch is affected. A branch that holds a retired list which it never accepted goes back to its last good one, or to none.
- When a branch turns out to have accepted a retired list, its own copy is taken back into state/lists, if that's needed and its checksum matches. The branch needn't still be pointed at it. Reading it may take up to `--copy-timeout`, after which the branch is treated as hung, though its other receipts count.
- A list that's rolled back is also taken from a branch that was never sent it, such as one whose folder was copied from another's.
- For a branch that holds a retired list, the status file may not know whether it accepted it, and shows `?`.
- A branch's folder keeps its current, previous and last good lists, and a retired one whose acceptance is yet to be heard. Each delivery removes the others, and their receipts if they're retired.
- If `current` or its list goes missing from a branch's folder, the branch is sent what it's due again.
- If a list is lost or damaged in state/lists, a branch that has a whole copy is still pointed at that. For any other, the status file says that it can't be updated, and it keeps what it has. That's so even of a bad list, if it can't be given its last good one either. Saving the newest list again mends its copy. A running watcher makes state/lists and state/watcher.lock again in its next round, if they go missing.
- If `current` can't be read, as when it's a folder or a link, the branch's receipts still count. The status file says that it can't be updated, and it's sent nothing, not even a rollback, until that's mended.
- No link can lead out of OFFICE, and status.txt can't be a link at all.
- No link inside a branch's folder is followed, and the folder can't be a link that leaves BRANCHES. Use a bind mount.
- A branch whose folder is a link to another branch's is left out: it's sent nothing and no receipt counts for it. If two branches have one folder in any other way, as by a bind mount, both are left out. The status file says so.
