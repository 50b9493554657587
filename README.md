# price-waves

A chain's head office saves a new price list several times a day, and one bad list could stop every register. price-waves is a watcher for Linux that gives each list to a few branches first, and waits for their systems to accept or reject it. Acceptances send the list on to more branches, in widening waves. Rejections halt it, or put the branches back on earlier lists. Branches that are offline catch up when they return, and a status file shows who has which version.

The watcher works through two folders. OFFICE is the head office's, and BRANCHES has a folder for each branch.

## Try it

Run this from the project's folder. It builds the program, releases a good list to two branches, and then has the first branch reject a bad one.

```sh
stet build -o tmp/price-waves
PATH=$PWD/tmp:$PATH
cd "$(mktemp -d)"
mkdir -p office branches/north/receipts branches/south/receipts
cat > office/waves.json <<'END'
{"waves": [
  {"branches": ["north"], "required": 1, "roll_back_at": 1},
  {"branches": ["south", "island"], "required": 1}
]}
END
price-waves check office
price-waves watch office branches &

echo aspirin,3.50 > office/prices.csv; sleep 4     # north gets version 1
touch "branches/north/receipts/$(cat branches/north/current).accepted"; sleep 1   # so south does too

echo aspirin,350 > office/prices.csv; sleep 4      # north gets version 2, and rejects it
echo "aspirin is too dear" > "branches/north/receipts/$(cat branches/north/current).rejected"; sleep 1
cat office/status.txt
kill $!
```

The status file ends with this table. North is back on version 1, south never saw version 2, and island is offline because it has no folder.

```
BRANCH  HAS  ACCEPTED IT  LAST GOOD  NOTES
north   1    yes          1          rejected 2: aspirin is too dear
south   1    not yet      -
island  ?    -            -          offline: branches/island: no such file or folder; due version 1
```

## How a list goes out

Each list that's saved becomes a numbered **version**, and starts at the first **wave** of branches in the plan. A branch answers with a **receipt**, which is a file that accepts or rejects that version. The next wave opens when enough branches in this one have accepted. The watcher records all of this in its **ledger**.

A version can stop in three ways:

- It's **halted** by a rejection, or by your order. It goes to no more branches until it's resumed, but those that have it keep it, unless they rejected it.
- It's **rolled back** by more rejections, or by your order, even if it has already gone everywhere. It's then taken from every branch, and that can't be undone.
- It's **overtaken** when a newer list is saved. It opens no more waves, even if the newer list is later rolled back. So if lists are always saved faster than they go out, the last waves get none of them.

A version is **bad** for a branch if it was rolled back, or if that branch rejected it. Otherwise it's **good**, even if it was halted or overtaken. A branch's **last good list** is the newest good one that it accepted. A branch on a bad list goes back to that, unless a newer one is on its way there. If there's neither, the bad list is taken away and it's left with none.

The list that a branch should have is the one that it's **due**. If that can't be delivered, the status file says `can't be updated`, and the watcher keeps trying. Meanwhile a branch keeps a good list. One that's on a bad list gets its last good list instead, or has the bad one taken away if it has none. If that fails too, it stays on the bad one.

A wave gets a new list 64 branches at a time, and receipts and orders are read between batches, so an early rejection stops the rest. A branch on a bad list never waits for a batch. So if a newer list is already due when you roll one back, every branch on the bad one gets the newer one at once.

A version is **retired** once 20 newer ones have reached their last wave and not been rolled back. `--keep` changes that number. A retired version leaves the status file's table of versions and takes no more orders, but a branch can still go back to it as its last good list.

## At the head office

OFFICE holds these:

- **prices.csv** is where you save each list. Its contents aren't interpreted. It's safest to write it under another name and rename it. A writer that dies partway looks like one that finished, and so can one that pauses, if it's another user's or on another machine.
- **waves.json** is the plan. Each wave has its `branches`, the number `required` to accept, and the numbers of its rejections that halt a version (`halt_at`, 1 by default) and roll it back (`roll_back_at`, 2 by default). Raise those two for a large wave. A wave may also have a [trial and a deadline](#trials-and-deadlines).
- **status.txt** shows each version's progress, each branch's version, and any problem. If its first line's time stops moving, the watcher has stopped, or is waiting for a folder that hangs.
- **state/** is the watcher's own. It has the ledger, in ledger.json, and an archive of the lists, in lists/.

| Command | What it does |
|-|-|
| `watch OFFICE BRANCHES` | It runs until a signal ends it, which is safe at any moment. It logs to standard error. Its hard limit on open files should allow four for each branch, in case many mounts hang at once. `watch --help` lists its options. |
| `check OFFICE` | It checks the plan, and prints each wave's limits and any times that it has. |
| `halt OFFICE VERSION` | It sends that version to no more branches. Those that have it keep it. |
| `resume OFFICE VERSION` | It lets a halted version go on. |
| `rollback OFFICE VERSION` | It gives that version's branches the last good lists that they accepted. If it's a [reissue](#reissuing-an-earlier-list), the versions that it copied are rolled back with it. It can't be undone. |
| `reissue OFFICE VERSION` | It starts that version's list again as a new version, at wave 1 of the plan as it is now. Every later version has to be halted or rolled back. That's also the way to retry a list that was rolled back by mistake. |
| `hurry OFFICE VERSION` | It waives the newest version's trials, in every wave. The version still needs its acceptances, keeps its deadlines, and stays halted if it was. A reissue or a newer list isn't hurried. |

The last five are the orders. They work whether or not the watcher is running, and it's the watcher that carries them out. A command exits with 1 if it fails or is refused, and with 2 for a wrong command line.

A ledger from an earlier release is converted as it's read, and that release can't read it afterwards. So stop the old watcher before you run any command of this one.

## At a branch

Each branch has a folder in BRANCHES, which may be a mount or a folder that's synced to it. The branch counts as online while there's a `receipts` folder in there. Its system should:

1. Read `current`, which has a label such as `17-9f86d081884c7d65`. That's the version, and the start of the list's SHA-256.
2. If the label has changed, even to an earlier one, load `lists/LABEL.csv`. If `current` is gone, stop using the last list.
3. Create `receipts/LABEL.accepted`, or `receipts/LABEL.rejected` with a reason on its first line. It may reject a list that it accepted earlier.

inotify reports local changes at once. A branch that's a mount of its own is only polled, every 5 seconds, which also finds what another machine writes.

## Reissuing an earlier list

Say that version 2 was on its way out when a bad list overtook it as 3. Rolling 3 back doesn't restart 2, so reissue it:

```sh
price-waves rollback office 3
price-waves reissue office 2     # version 4 has the bytes of 2, and earns every wave again
```

Any version that isn't retired will do, even one that's halted or rolled back. If a later one is neither, the command is refused, and names the newest that's in the way. Halt that and try again.

The versions that a reissue **copied** are all the earlier ones that came from the same save. Here that's 2, and any earlier reissue of 2. Rolling back 4 would take those with it, but not the other lists that came between them. If a branch rejects 4, they're bad for that branch too. Nothing from 2 onward is retired until 4 is.

**prices.csv still has the bad list,** since the command doesn't write there. The watcher ignores a list that was the newest when an earlier version was reissued, until a different list has been released from prices.csv. The file's time makes no difference, so exporting those prices again, `touch`, a restart and copying OFFICE all leave it unsent. To send it on purpose, use `reissue`:

```sh
price-waves halt office 4
price-waves reissue office 3     # version 5 has the bytes of 3
```

## Trials and deadlines

```json
{"branches": ["north", "south"], "required": 2, "trial_seconds": 1800, "answer_seconds": 600}
```

Both are whole seconds, up to 604800, which is a week. A version keeps the times that it started with. Each is acted on by the first poll after its time, so it can run over by `--poll`.

**`trial_seconds`** is 0 by default. A branch's trial starts when the watcher records its acceptance. It passes when, at least that much later, the watcher finds it online, still on that version and with no rejection. The next wave opens when `required` branches have passed. Until then the status file says `wave 1 on trial until TIME`, or once that has gone by, `wave 1 needs N more to pass the trial`. Trials run on during a halt, and while the watcher is down. On the last wave, a trial only delays the word `complete`.

A newer list overtakes one that's on trial. So if lists are saved more often than their trials take, the later waves get none of them, unless you hurry one.

**`answer_seconds`** is at least 1. There's no deadline by default, so a wave waits for as long as it takes, and a list that stops a branch from answering stays there until you roll it back or save another. A branch that has been online and on a version for that long without a break, and has written no receipt for it, is silent. That's a rejection in every way, with a reason such as `no answer in 600 s`, and accepting later doesn't undo it. The wait starts again if the branch is found offline or without the list, or if the watcher restarts.

A branch that's closed is silent too, if its folder stays online. With the default limits, one such branch halts a list, and two in a wave roll it back, even after it has gone everywhere. So take their folders offline, or give that wave higher limits or no deadline.

**Changing the machine's clock** changes the trials that are running. Setting it forward shortens them by that much, and can end them at once. Setting it back lengthens them, until you hurry or reissue the version. A trial that has passed stays passed, and a change of time zone does nothing. Deadlines don't go by that clock, so they aren't affected.

## If the ledger is lost

The ledger is lost if state/ledger.json is damaged or goes missing, by itself or with all of state/. The status file then has a `PROBLEM` line, and nothing is delivered until the ledger is back. No other watcher will start, and orders are refused. A watcher that's running still has its own copy, so go on from that:

1. Leave the watcher running, and read the `PROBLEM` line in status.txt.
2. If it says that the watcher can't save its own copy yet, mend the cause that it gives. The watcher keeps trying.
3. When it says to, rename state/ledger.rescued.json to state/ledger.json. The watcher then carries on.
4. Repeat any order that status.txt doesn't show. The lost ledger may have had one that the watcher hadn't read yet, which is why it leaves the renaming to you.

If no watcher was running and there's no rescued copy, restore a backup or start afresh. Both have [limits](#limits).

To restore a backup:

1. Stop the watcher. A running one takes a backup for a lost ledger if it lacks a version, a receipt, a passed trial, a `hurry` or a rollback. But one that lacks only a halt looks like `resume`, and the rollout goes on.
2. Replace state/ with the backup.
3. Halt or roll back again any version that you had stopped since the backup was made.
4. Start the watcher.

To start afresh, which forgets every rollback and every branch's last good list:

1. Stop the watcher.
2. Remove all of state/.
3. Start the watcher.

Whether you restore a backup or start afresh, look at prices.csv before you start the watcher. If that list is new to the ledger that it finds, it's released, even if you had rolled it back.

## Limits

- **Renaming a branch loses its last good list.** The ledger knows a branch by its name. Until it accepts a list under the new one, a rollback leaves it with none.
- **A branch that's dropped from the plan while it's offline can stay on a rolled-back list,** with no row in the status file. The watcher forgets it once the last version that names it is retired.
- **Restoring an older backup of state/ can put later waves back on older prices.** They get what the backup says they're due, while the list in prices.csv starts again at wave 1.
- **After starting afresh, HAS shows the old ledger's numbers** for branches that no new list has reached. So two rows can show the same number for different prices.
- **Removing state/watcher.lock can let a second watcher start,** and each save can then become two versions. The file is never stale, so leave it there.
- **One copy that hangs holds up everyone's rollback for `--copy-timeout`,** which is 2 minutes by default.
- **Rolling back a reissue of a complete list takes that list from the whole chain,** even from branches that the reissue never reached. With the default limits, two rejections in wave 1 do that. A branch with no older good list is then left with none.

## What's proved

Stet's compiler proves the rules below for every input, when you run `stet prove --thorough`. The watcher works in rounds. Each looks at the folders, records what it finds in the ledger, and then delivers the list that the ledger says each branch is due.

**What's proved is which lists a branch is offered, and not that it gets one.**

These rules are proved of the ledger, which makes every decision:

- **Waves.** A round opens a wave exactly when enough branches in the wave before it have accepted that version, not rejected it, and passed any trial that wasn't waived. The version also has to be the newest, and not halted or rolled back. No branch is in two of a version's waves.
- **Trials.** In a wave that has them, one starts in the round that first records the branch's acceptance, unless it has rejected the version too. It passes exactly when a round that began at least `trial_seconds` later, by the machine's clock, finds the branch on that exact version with no rejection. Nothing moves its start, or takes back a pass.
- **Silence.** A branch is taken for silent exactly when it has been on a version for its wave's whole deadline, with no receipt for it. The version has to have reached that wave, and not be retired. Silence is counted as any other rejection is. Measuring the wait is only tested.
- **Hurrying.** It marks that version and changes nothing else. It's refused exactly when the version isn't the newest, or was rolled back. It never opens a wave without the required acceptances.
- **Receipts.** Each one that the ledger is given counts for the exact version that it names, if that has reached the branch's wave. It adds to no other version's acceptances or rejections, not even a reissue's, and nothing but silence counts without a receipt.
- **Rejections.** A version is rolled back as soon as one wave's rejections reach its `roll_back_at`. Short of that, it's halted when a new one brings them to `halt_at` or beyond. Receipts don't halt, resume or roll it back in any other case, except with a reissue.
- **Orders.** Halting, resuming or rolling back a version changes its state and nothing else, except that a rollback also takes the versions that it copied. An order is refused only if the version is unknown or retired, or to halt or resume one that was rolled back. No receipt or order undoes a rollback, or changes its reason.
- **New lists.** A saved or reissued list becomes the next version, on the plan that it was given, at its first wave, with no receipts or trials, and not hurried. A saved list is tied to no other.
- **Reissuing.** The ledger takes it exactly when it has that version, unretired, and every later one is halted or rolled back. The new version has that one's checksum, and no other version changes. A refusal changes nothing, and names the newest version that's in the way, if that's the reason.
- **Which saved lists are new.** Once a list is released from prices.csv, it's the only one that's held back. Each reissue holds back its own list too, and frees none. Receipts, other orders and retiring change none of that, and the ledger isn't given the file's time. A round makes a version of the list that it's offered exactly when that isn't held back.
- **Rolling back a reissue.** The versions that it copied, which are all the earlier issues of the same saved list, are rolled back with it. No other version is. If a branch rejects a reissue, it's due none of them either. This leaves out versions that an earlier release of this program had already retired.
- **What a branch is due.** It's the newest version that has reached its wave. It skips one that was halted, or overtaken before its last wave opened, unless it holds that or has accepted it. If the version was rolled back, or the branch rejected it, it's due its last good list instead, or none if it has none. That's the newest that it accepted and that's still good for it, of those that the ledger remembers.
- **What it's never due.** That's a version that was rolled back, that it rejected, that hasn't reached its wave, or that's older than its last good list. If it holds one that was rolled back or that it rejected, it's always due another list, or due to have that one taken away. It's always due a list while it has a last good one.
- **Retiring.** Old versions are retired in order, and never apart from their reissues. As many go as can, while leaving `--keep` versions that have opened their last wave and not been rolled back. That changes no branch's last good list, nor the one that it would go back to after more rollbacks. But older retired lists are forgotten, so a branch that goes on to reject retired ones can run out.
- **Retired versions.** A branch can still accept or reject one that had reached it and was good for it, at least until it has accepted a later one that's retired too. An acceptance counts toward its last good list, though the watcher passes it to the ledger only if a whole copy of that list can still be found. A rejection rules out that version for the branch, and those that it copied. Neither changes anything else.

These are proved of the work around it:

- The ledger is saved before any list is delivered, or removed from the archive in state/lists. The lists that it names to keep include every one that could be due.
- A branch is only sent what that saved ledger says it's due, or its last good list in place of a bad one. The same goes for taking its list away. A retired list counts as bad unless the ledger remembers that it's good for that branch.
- The lists to try at a branch that's on a bad list always include its last good one, or taking the bad one away if it has none. That they're then tried is only tested.
- The bytes are checked against the version's checksum each time that they're read from the archive.
- No batch has more than 64 branches that are to be given a different list, apart from those on a bad one. It's only tested that the watcher sets that size, and reads receipts and orders after each batch that reaches a branch.
- A delivery writes `current` only after it has saved the list in the branch's folder, or checked the copy that's already there. That check is only tested.
- A list that's read back from a branch's folder has its version's checksum.
- No two branches that are heard in a round were seen with the same receipts folder, as told by its device and inode.

## What's only tested

The proofs start from what a round saw in the folders, and end at the calls that write to them. Beyond that, these are only tested, by `stet test --thorough --scripts`:

- Telling when a list is saved, reading receipts and `current`, finding where a link leads, and comparing a branch's copy of a list.
- That a round reads the clocks before it looks at the branches, and that each branch's wait starts at its delivery and again after any break.
- That each round passes all of this to the ledger, and each command gives the order that it's named for.
- That a retired list is back in the archive before its acceptance is heard, and that a branch keeps a spare list behind its last good one.
- That every branch that can be written to does get what it's due, in spite of hung mounts and of other branches that keep failing.
- Writing the ledger and reading it back, noticing that it's been lost, and making state/ and state/lists again. Each time that it's read, it's checked against the rules on waves and their trials, on `roll_back_at` and on reissues. Finding the reissues in an earlier release's ledger is only tested too.
- That it reads and writes nothing outside OFFICE and BRANCHES. The limits in package.stet don't enforce that, for a reason that's given there.
- Removing old files, the status file, the wording of a silent branch's reason, and surviving crashes, power cuts and full disks.

Those faults are simulated. No real network mount has been tried, and two names for one folder have been tried only with links, not bind mounts. The ledger is also compared with a model on random histories, and so are the lists that branches are left with when copies fail.

The scripts in test/ run the built program with real folders, links and signals, with a system call that hangs (which needs strace), and on 1,000 branches. With every receipt arriving at once, a list reaches that many in about 6 seconds, and a rollback in under 2. The time for a list grows with the square of a wave's size, and was about 3 minutes for 9,000. Polling 1,000 takes about a tenth of a core. Trials on every wave add about 20 KB to the ledger for each version that isn't retired. While any branch in the plan stays silent, the ledger keeps about 120 bytes for each retired version, and those branches' names. With 50 of them and 5,000 versions, that's 3.4 MB, and the times are much the same.

## The code

| In src/ | What it's for |
|-|-|
| plan, version, rollout, silence, past | These are the rules for one version, and for the retired ones. They touch nothing outside. |
| ledger | This has the rules for all the versions together. Its parts record what happens, say what a branch is due, retire versions and read the first format. |
| watcher | It runs the rounds, each of which looks, decides, saves, delivers and reports. |
| office, archive, intake | These handle the head office's folder, its copies of the lists, and telling when a list has been saved. office_ledger saves the ledger, and decides when it's lost. |
| branch, place | These handle one branch's folder, and notice when two names lead to it. |
| errand | It chooses what to try at a branch that doesn't have what it's due. |
| fleet, contact, probes | These visit all the branches, some of which may be offline or hung. The parts of fleet recover retired lists, make up the batches and deliver. |
| wakeups, status, main | These handle inotify, the status file and the command line. |

The tests that run the whole program share the helpers in chain.tests, and read the status file through rows.tests. five.tests and timed.tests set up their starting points. NOTES.md has the rules that must always hold, and the finer points that this page leaves out.
