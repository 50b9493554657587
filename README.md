# price-waves

A watcher for Linux that releases each saved price list to a chain's branch folders, in widening waves. A wave opens when enough branches of the one before it have accepted the list. Rejections halt the rollout or roll it back, offline branches catch up when they return, and a status file shows who has which version.

## Try it

Build it with `stet build`, which writes tmp/main. Then, from the project's folder:

```sh
price_waves=$PWD/tmp/main
cd "$(mktemp -d)"
mkdir -p office branches/north/receipts branches/south/receipts
cat > office/waves.json <<'END'
{"waves": [
  {"branches": ["north"], "required": 1, "roll_back_at": 1},
  {"branches": ["south", "island"], "required": 1}
]}
END
"$price_waves" check office
"$price_waves" watch office branches &

echo aspirin,3.50 > office/prices.csv; sleep 3     # north gets version 1
touch "branches/north/receipts/$(cat branches/north/current).accepted"; sleep 1   # so south does too

echo aspirin,350 > office/prices.csv; sleep 3      # north gets version 2, and rejects it
echo "aspirin is too dear" > "branches/north/receipts/$(cat branches/north/current).rejected"; sleep 1
cat office/status.txt
kill $!
```

The status file ends with:

```
BRANCH  HAS  ACCEPTED IT  LAST GOOD  NOTES
north   1    yes          1          rejected 2: aspirin is too dear
south   1    not yet      -
island  ?    -            -          offline: branches/island: no such file or folder; due version 1
```

## At the head office

| In OFFICE | |
|-|-|
| prices.csv | Save each list here. Its contents aren't interpreted. It's safest to write it under another name and rename it, since a writer that dies partway looks like one that finished. |
| waves.json | The plan. Each wave has its `branches`, the number `required` to accept, and the numbers of its rejections that halt a rollout (`halt_at`, 1 by default) and roll it back (`roll_back_at`, 2). Raise those two for a large wave. |
| status.txt | Each version's progress, each branch's version, and any problem. If its first line's time stops moving, the watcher isn't running. |
| state/ | The watcher's ledger, and its copies of the lists. |

| Command | |
|-|-|
| `watch OFFICE BRANCHES` | Runs until a signal ends it, which is safe at any moment. It logs to standard error. `watch --help` lists its timings. |
| `check OFFICE` | Checks the plan. |
| `halt OFFICE VERSION` | Sends that version to no more branches. Those that have it keep it. |
| `resume OFFICE VERSION` | Lets a halted version go on. |
| `rollback OFFICE VERSION` | Gives its branches the last good lists that they accepted. It can't be undone. |
| `reissue OFFICE VERSION` | Starts the newest list again as a new version, on the plan as it is now. |

The last four work whether or not the watcher is running, and it's the watcher that carries them out. A command exits with 1 if it fails or is refused, and with 2 for a wrong command line.

## At a branch

Each branch has a folder in BRANCHES, which may be a mount or a folder that's synced to it. The branch counts as online while there's a `receipts` folder in there. Its system should:

1. Read `current`, which has a label such as `17-9f86d081884c7d65`. That's the version, and the start of the list's SHA-256.
2. If the label has changed, even to an earlier one, load `lists/LABEL.csv`. If `current` is gone, stop using the last list.
3. Create `receipts/LABEL.accepted`, or `receipts/LABEL.rejected` with a reason on its first line. It may reject a list that it accepted earlier.

inotify reports local changes at once. What another machine writes to a mount is found by polling, every 5 seconds.

## What's proved

These are about the ledger, which makes every decision.

- A wave opens only after the required number of branches in the wave before it have accepted that version, and never while the version is halted.
- A receipt changes nothing about any version but the exact one that it names, and counts only if that version has reached the branch's wave. Only the newest version widens.
- When the last version to reach a branch is rolled back, or rejected by that branch, the branch is due the newest list that it accepted and that's still good. Dropping old versions from the ledger doesn't change which list that is.
- A branch is never due a version that was rolled back, that it rejected, or whose waves haven't reached it. It's only due a halted version that it holds or has accepted.
- A branch that accepted a good list is always due some list. The newest version is due at every branch that it has reached and that hasn't rejected it, unless it's halted or rolled back.
- No receipt or order undoes a rollback.

It's also proved that a delivery writes `current` only after it has saved the list, or checked the copy that's there.

## What's only tested

How many rejections halt or roll back a version, and everything else that touches the system: telling when a list is saved, reading receipts, giving each branch what it's due, the status file, and surviving crashes, power cuts, full disks and hung mounts. Those faults are simulated, and no real network mount has been tried. The ledger is also compared with a model on random histories.

The scripts in test/ run the built program with real folders and signals, and on 1,000 branches. With every receipt arriving at once, a list reaches that many in about 6 seconds, and a rollback in under 2. Polling them takes about a tenth of a core.

## The code

| In src/ | |
|-|-|
| plan, version, rollout, ledger | The rules, which touch nothing outside |
| watcher | The rounds: look, decide, save, deliver, report |
| office, intake | The head office's folder, and when a list has been saved there |
| branch, fleet, contact, probes | One branch's folder, and visiting them all when some are offline |
| wakeups, status, main | inotify, the status file and the command line |
