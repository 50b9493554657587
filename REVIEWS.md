# Reviews

## 2027-01-08, of 173d03b

### What was tried
All of it was with the built program and real folders.

- 180 random histories of 45 steps, with saves, receipts, orders, reissues and kills, and `--keep` of 1, 2 and 20. Every branch's version and bytes matched a model of the rules. They had no offline branch, trial or late rejection of a retired list.
- Odd branch names, reasons, plans and file times, names that aren't UTF-8, and pipes and links in place of files.
- A ledger, a list and `current` cut short, parts of state/ removed, and ten reissues at once.
- A trial with a deadline, a slow branch, a full one, a 100 MB list, and up to 9,000 branches.

No real network mount was tried, nor a prices.csv that's another user's.

### Bugs, worst first
Wave 1 is a and b, with 2 required. Wave 2 is c and d, and wave 3 is e, each with 1 required. Unless it says otherwise, each case starts as the ticket's do, with the watcher running. All five have accepted version 1. Branches a and b have accepted 2, which c and d hold. Then 3 was saved, and a and b hold it.

**1. A branch stays on a rolled-back list while a newer one can't be copied to it.**

- Input: let a's lists/ take no new file, as when it's full. Save `four` as version 4, and run `rollback office 3`. The full disk was made with `strace -f -P BRANCHES/a/lists -e 'inject=/^rename:error=ENOSPC'`. A folder named a/lists/4-04efaf080f5a3e74.csv does as well.
- Right: a goes back to 2 until it can get 4. SPEC.md says "A rollback gives each branch the last good list that it accepted". It's online, 2 is whole in its folder and in the archive, and `current` can be written, since `halt office 4` restores it at once.
- Seen: the rollback exits with 0, and a stays on 3, even after a restart. It also stays if it rejects 3 itself. The status file says `can't be updated: …; due version 4`. NOTES.md allows this only for a list that's lost from state/lists, or a `current` that can't be read.

**2. If the folder state/ is lost under a running watcher, it writes no copy of its ledger.**

- Input: `rollback office 3`, and then `rm -r office/state`.
- Right: README.md and NOTES.md say that a running watcher whose ledger is lost writes its own copy to state/ledger.rescued.json. That's the only copy left. When it can't, the status file elsewhere says to leave the watcher running.
- Seen: there's no copy and no such warning, only `PROBLEM: "…/office/state/": no such file or folder`. A restart, which is the natural thing to try, then loses every receipt and last good list, and sends the rolled-back prices to a and b as version 1. The copy does appear if someone thinks to run `mkdir office/state` first.

**3. If the folder state/lists is lost under a running watcher, no list can be released or mended.**

- Input: save a first list, which a and b get. Run `rm -r office/state/lists`, save the same list again, and have a and b accept it. Or save a different list.
- Right: c and d get version 1, since NOTES.md says of a list that's lost there, "Saving the newest list again mends its copy". A different list becomes version 2.
- Seen: neither happens until the watcher is restarted. The status file says `no such file or folder`.

**4. After starting afresh, the status file shows branches on a version that they don't have.**

- Input: all five accept `one` as version 1, and `two` is saved. Stop the watcher, remove state/ as NOTES.md says, and start it, so that `two` becomes version 1.
- Right: c, d and e aren't shown as having version 1. They have other prices, and it hasn't reached their waves.
- Seen: all five rows are the same, with HAS `1`, ACCEPTED IT `not yet` and no note. Yet a and b hold 1-3fc4ccfe745870e2, and the others 1-7692c3ad3540bb80.

**5. A save that meets a reissue of the same prices is released on top of it.**

- Input: `rollback office 3`, and save the bytes of 2 to prices.csv. Run `reissue office 2` after a round has read that file, and while it's still looking at the branches. One slow branch made that last two seconds, with `strace -f -P BRANCHES/e/receipts -e inject=getdents64:delay_enter=1s`.
- Right: there's one new version. Either the save comes first and the reissue is refused, or the save has the same bytes as the newest version, and NOTES.md says that it isn't released.
- Seen: the reissue exits with 0 and makes 4, which is then `overtaken` by 5, with the same bytes. Version 5 is tied to neither, so `rollback office 5` put a and b on 2, the very same prices.

### For the owner to decide
These follow the rules as they're written, but each was seen and could hurt.

- **Backing up OFFICE with plain `tar` brings the bad list back.** After `rollback office 3` and `reissue office 2`, OFFICE was packed with `tar cf` and unpacked with `tar xf`. The prices of 3 then went out as 5, over the reissue. Tar keeps times, but only to the second, so README.md's warning about copying "without its times" won't prepare anyone. This bears on the second open question in NOTES.md.
- **Two rejections in wave 1 can take the list from the whole chain.** Version 1 was complete, 2 was rolled back, and 1 was reissued as 3. When a and b rejected 3, all five lost `current`, though c, d and e had accepted 1 and never saw 3. With an older good list, they'd go back to that.
- **`reissue` exits with 0 for a list that's gone from state/lists.** With the watcher down, 3 was rolled back and 2 was reissued, and the archive's copy of 2 was removed. Branches a and b then stayed on 3, though each had those bytes whole as version 2. The status file says that they can't be updated.
- **A list that's cut short in a branch's folder after its delivery isn't noticed.** The branch stays pointed at it, with no note. Only a missing list is sent again.
- **A wide wave's time grows with the square of its size.** It took 4 s for 1,000 branches, 24 s for 3,000 and 186 s for 9,000, on a local disk. The branches are all looked at between batches of 64.
