# Notes

## Open questions
The brief leaves these open. Each line gives the answer that the program uses.

- **What makes a list "good"?** It hasn't been rolled back, and the branch in question hasn't rejected it. So a list that was halted, or overtaken by a newer one, is still good for a branch that accepted it.
- **When does the watcher halt, and when does it roll back?** Each wave has a number of rejections for each. Unless the plan says otherwise, one halts the rollout and two roll it back.
- **Is silence a rejection?** No, since an offline branch looks the same. A wave waits for its acceptances for as long as it takes. So a list that stops a branch's system from writing any receipt stays there until someone rolls it back or saves another.
- **What does a rollback give a branch that never accepted a good list?** Nothing. The bad list is taken away.
- **Does a rollback give a branch a good list that it missed while offline?** No, only one that it accepted. It catches up with the next list.
- **What happens to a rollout when a newer list is saved?** It opens no more waves, even if the newer list is later rolled back. If lists are always saved faster than they roll out, the last waves get none of them.

## Rules that must always hold
1. A wave opens only after the required number of branches in the wave before it have accepted that exact version, and no branch gets a list before its wave opens.
2. A late receipt for an older list never counts toward a newer one.
3. A rollback gives each branch the last good list that it accepted, even if the branch is offline at the time.
4. A list that was rolled back is never sent again, nor a list to a branch that rejected it. A halted list goes to no new branch.
5. A branch is never pointed at half a list.
6. An offline branch doesn't stop the others from being served.
7. A crash or a power cut loses no receipt and undoes no rollback.
