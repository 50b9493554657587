#!/bin/sh
# Runs the built program, $PROGRAM, while real links and files are put where they shouldn't be.
set -eu

# wait_for TEST...: waits up to twenty seconds for the test to pass.
wait_for() {
  for _ in $(seq 200); do
    if "$@"; then return; fi
    sleep 0.1
  done
  echo "still not true: $*"
  cat office/status.txt
  exit 1
}

shows() { wait_for grep -qs "$1" office/status.txt; }

mkdir -p office branches/a/receipts branches/b/receipts
ln -s a branches/z
cat > office/waves.json <<'END'
{"waves": [
  {"branches": ["z", "a"], "required": 2},
  {"branches": ["b"], "required": 1}
]}
END

"$PROGRAM" watch office branches --poll 200ms --settle 100ms 2> log &
watcher=$!
trap 'kill $watcher 2> /dev/null || true' EXIT

# One folder with two names gives one acceptance.
echo aspirin,3.50 > office/prices.csv
wait_for test -e branches/a/current
label=$(cat branches/a/current)
touch "branches/a/receipts/$label.accepted"
shows 'wave 1 needs 1 more'
shows '^z .*left out: it has the same folder as a'
test ! -e branches/b/current

# Without its ledger, the watcher forgets nothing.
rm office/state/ledger.json
shows 'PROBLEM: state/ledger.json is missing'
shows 'wave 1 needs 1 more'
test -e "office/state/lists/${label#1-}"
mv office/state/ledger.rescued.json office/state/ledger.json
wait_for sh -c '! grep -q PROBLEM office/status.txt'

# Nor does it when all of state/ goes, and it still keeps other watchers out.
mv office/state aside
shows 'rename state/ledger.rescued.json'
if "$PROGRAM" halt office 1; then echo "an order was taken without a ledger"; exit 1; fi
mv office/state/ledger.rescued.json office/state/ledger.json
wait_for sh -c '! grep -q PROBLEM office/status.txt'
shows 'wave 1 needs 1 more'
timeout 10 "$PROGRAM" watch office branches 2>&1 | grep -q 'another watcher'

# A rejection is heard though `current` is a folder. The watcher is paused, or it might mend
# `current` as soon as that's gone.
kill -STOP $watcher
rm branches/a/current
mkdir branches/a/current
kill -CONT $watcher
touch "branches/a/receipts/$label.rejected"
shows 'halted by rejections'
shows "^a .*can't be updated: branches/a/current"
kill $watcher

# No link leads a read or a write out of OFFICE or BRANCHES.
top=$PWD
for name in office/status.txt office/prices.csv office/waves.json office/state office/state/lists \
  office/state/ledger.json office/state/watcher.lock branches/a; do
  cd "$(mktemp -d -p "$top")"
  mkdir -p office/state/lists branches/a/receipts outside
  echo '{"waves": [{"branches": ["a"], "required": 1}]}' > office/waves.json
  echo '{"rollouts": [], "retired": 0, "fallbacks": {}}' > office/state/ledger.json
  echo aspirin,3.50 > office/prices.csv
  touch office/status.txt
  if [ -e "$name" ]; then mv "$name" outside/target; fi
  ln -s "$PWD/outside/target" "$name"
  cp -a outside before

  "$PROGRAM" watch office branches --poll 200ms --settle 100ms 2> log &
  watcher=$!
  wait_for grep -q 'access is denied' log
  kill $watcher 2> /dev/null || true
  diff -r before outside
  if [ "$name" != office/status.txt ]; then test ! -e branches/a/current; fi
done
