# Reviews

## 2027-01-08, of 173d03b

### What was tried
All of it was with the built program and real folders.

- 180 random histories of 45 steps, with saves, receipts, orders, reissues and kills, and `--keep` of 1, 2 and 20. Every branch's version and bytes matched a model of the rules. They had no offline branch, trial or late rejection of a retired list.
- Odd branch names, reasons, plans and file times, names that aren't UTF-8, and pipes and links in place of files.
- A ledger, a list and `current` cut short, parts of state/ removed, and ten reissues at once.
- A trial with a deadline, a slow branch, a full one, a 100 MB list, and up to 9,000 branches.

No real network mount was tried, nor a prices.csv that's another user's.

### Bugs, worst first
Wave 1 is a and b, with 2 required. Wave 2 is c and d, and wave 3 is e, each with 1 required. Unless it says otherwise, each case starts as the ticket's do, with the watcher running. All five have accepted version 1. Branches a and b have accepted 2, which c and d hold. Then 3 was saved, and a and b hold it.

**1. A branch stays on a rolled-back list while a newer one can't be copied to it.**

- Input: let a's lists/ take no new file, as when it's full. Save `four` as version 4, and run `rollback office 3`. The full disk was made with `strace -f -P BRANCHES/a/lists -e 'inject=/^rename:error=ENOSPC'`. A folder named a/lists/4-04efaf080f5a3e74.csv does as well.
- Right: a goes back to 2 until it can get 4. SPEC.md says "A rollback gives each branch the last good list that it accepted". It's online, 2 is whole in its folder and in the archive, and `current` can be written, since `halt office 4` restores it at once.
- Seen: the rollback exits with 0, and a stays on 3, even after a restart. It also stays if it rejects 3 itself. The status file says `can't be updated: …; due version 4`. NOTES.md allows this only for a list that's lost from state/lists, or a `current` that can't be read.

**2. If the folder state/ is lost under a running watcher, it writes no copy of its ledger.**

- Input: `rollback office 3`, and then `rm -r office/state`.
- Right: README.md and NOTES.md say that a running watcher whose ledger is lost writes its own copy to state/ledger.rescued.json. That's the only copy left. When it can't, the status file elsewhere says to leave the watcher running.
- Seen: there's no copy and no such warning, only `PROBLEM: "…/office/state/": no such file or folder`. A restart, which is the natural thing to try, then loses every receipt and last good list, and sends the rolled-back prices to a and b as version 1. The copy does appear if someone thinks to run `mkdir office/state` first.

**3. If the folder state/lists is lost under a running watcher, no list can be released or mended.**

- Input: save a first list, which a and b get. Run `rm -r office/state/lists`, save the same list again, and have a and b accept it. Or save a different list.
- Right: c and d get version 1, since NOTES.md says of a list that's lost there, "Saving the newest list again mends its copy". A different list becomes version 2.
- Seen: neither happens until the watcher is restarted. The status file says `no such file or folder`.

**4. After starting afresh, the status file shows branches on a version that they don't have.**

- Input: all five accept `one` as version 1, and `two` is saved. Stop the watcher, remove state/ as NOTES.md says, and start it, so that `two` becomes version 1.
- Right: c, d and e aren't shown as having version 1. They have other prices, and it hasn't reached their waves.
- Seen: all five rows are the same, with HAS `1`, ACCEPTED IT `not yet` and no note. Yet a and b hold 1-3fc4ccfe745870e2, and the others 1-7692c3ad3540bb80.

**5. A save that meets a reissue of the same prices is released on top of it.**

- Input: `rollback office 3`, and save the bytes of 2 to prices.csv. Run `reissue office 2` after a round has read that file, and while it's still looking at the branches. One slow branch made that last two seconds, with `strace -f -P BRANCHES/e/receipts -e inject=getdents64:delay_enter=1s`.
- Right: there's one new version. Either the save comes first and the reissue is refused, or the save has the same bytes as the newest version, and NOTES.md says that it isn't released.
- Seen: the reissue exits with 0 and makes 4, which is then `overtaken` by 5, with the same bytes. Version 5 is tied to neither, so `rollback office 5` put a and b on 2, the very same prices.

### For the owner to decide
These follow the rules as they're written, but each was seen and could hurt.

- **Backing up OFFICE with plain `tar` brings the bad list back.** After `rollback office 3` and `reissue office 2`, OFFICE was packed with `tar cf` and unpacked with `tar xf`. The prices of 3 then went out as 5, over the reissue. Tar keeps times, but only to the second, so README.md's warning about copying "without its times" won't prepare anyone. This bears on the second open question in NOTES.md.
- **Two rejections in wave 1 can take the list from the whole chain.** Version 1 was complete, 2 was rolled back, and 1 was reissued as 3. When a and b rejected 3, all five lost `current`, though c, d and e had accepted 1 and never saw 3. With an older good list, they'd go back to that.
- **`reissue` exits with 0 for a list that's gone from state/lists.** With the watcher down, 3 was rolled back and 2 was reissued, and the archive's copy of 2 was removed. Branches a and b then stayed on 3, though each had those bytes whole as version 2. The status file says that they can't be updated.
- **A list that's cut short in a branch's folder after its delivery isn't noticed.** The branch stays pointed at it, with no note. Only a missing list is sent again.
- **A wide wave's time grows with the square of its size.** It took 4 s for 1,000 branches, 24 s for 3,000 and 186 s for 9,000, on a local disk. The branches are all looked at between batches of 64.

## 2027-01-08, a second review, of 9295a39
The code is the same as in the review above, whose findings aren't repeated.

### What was tried
All of it was with the built program and real folders.

- 120 random histories of 70 steps, with offline branches, late receipts for retired lists, changed plans, orders, reissues and kills, and `--keep` of 1 to 3. No online branch was left on a bad list, or on wrong bytes. One fell behind its last good list, after rejecting three retired ones, which NOTES.md allows. They had no trials or deadlines.
- By hand: a branch that's offline across a trial or a deadline, SIGTERM in the middle of a look, 150 branches that hang together, absolute links, a folder in state/lists, and extreme numbers on the command line.
- Ledgers that were written by builds of 81425c5 and 407ee36. They lost nothing.
- 1,000 branches with 500 overtaken versions, and with 800 of them silent for 1,800 versions. Those ledgers were made by editing a real one. A rollout took at most 12 s, and a rollback under 3.

No real network mount was tried, nor a change of the clock or of user.

### Bugs, worst first
In both, there's one wave of 500 branches, s0 to s499, with 400 required and the default limits. All have accepted versions 1 and 2. Then `bad` is saved, and s0 rejects it as soon as its `current` names that.

The right answer is the same for both. NOTES.md says "A wave gets its list 64 branches at a time, and receipts and orders are read between batches", with no exception. So the rejection should halt the list after the first batch. In an ordinary rollout it does, and 63 branches are left on `bad`.

**1. After a passing failure to copy, a new list goes to the whole wave at once, and a rejection can't stop it.**

- Input: the disk that holds BRANCHES is full when `bad` is saved, and gets room once every branch shows `can't be updated`. The full disk was made with `strace -f -e 'inject=/^rename:error=ENOSPC'` and a `-P` for each branch's lists/, and ended by killing strace. It does as well to make a folder named lists/3-2f05d4b689d270ca.csv in each branch, and then remove them all between two polls.
- Seen, in three runs of three: version 3 is `halted by rejections`, but 499 branches are on it, and stay there. None of them had it before the disk had room.

**2. After starting afresh, the first list goes to the whole wave at once too.**

- Input: stop the watcher, remove state/ as NOTES.md says, save `bad`, and start the watcher.
- Seen, in three runs of three: version 1 is `halted by rejections`, but 499 branches are on it. The new ledger has no last good list to give them.

### For the owner to decide
These follow the rules as they're written, but each was seen and could hurt. The plan is the five branches of the review above.

- **A rollback takes a good list from a branch that never had the bad one.** Branch d held version 1, which was complete, but hadn't answered it. While d was offline, 2 reached its wave and was rolled back. On its return, d's `current` was removed, which tells its registers to stop using their list. The settled question in NOTES.md speaks only of taking the bad list away.
- **Renaming a branch loses its last good list.** Branch c had accepted 1 and 2. Its folder and its name in the plan were changed to c2, and then 3 reached it and was rolled back. It was left with no `current`, though list 2 and its acceptance were both in its folder. README.md doesn't say how to rename a branch.
- **A branch that's dropped from the plan while offline can stay on a rolled-back list, unreported.** With `--keep 1`, d went offline on 2, which was rolled back. It was dropped from the plan, and 3 reached every wave. On its return it kept 2, and the status file had no row for it. Rule 3 in NOTES.md says "however long it was away", but a later line ends its service when 2 is retired.
- **One branch that hangs in a copy holds up everyone's rollback for two minutes.** With the default timeouts, d's copy of 2 hung, and `rollback office 2` took 119 s to reach a, which was healthy. The status file's time didn't move during the minute that it was watched, which README.md says means that the watcher isn't running.
- **Going back to a backup of state/ puts the later waves back on the backup's prices.** The backup had version 1, and all five had since accepted 2 and 3. On the restart, c, d and e went from 3 to 1, and the prices of 3 began again at wave 1. README.md's advice on backups doesn't warn of it.
- **Removing state/watcher.lock lets a second watcher run, and each save then becomes two versions.** Five saves made ten, in pairs with the same bytes. Someone could take that file for a stale lock.
