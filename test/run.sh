#!/bin/sh
# Runs the built program, $PROGRAM, with real folders, inotify and signals. It starts in an empty folder.
set -eu

# wait_for TEST...: waits up to twenty seconds for the test to pass.
wait_for() {
  for _ in $(seq 200); do
    if "$@"; then return; fi
    sleep 0.1
  done
  echo "still not true: $*"
  cat office/status.txt
  exit 1
}

# has BRANCH PRICES
has() {
  test -e "branches/$1/current" &&
    test "$(cat "branches/$1/lists/$(cat "branches/$1/current").csv")" = "$2"
}

# answer BRANCH accepted|rejected
answer() { echo "by the test" > "branches/$1/receipts/$(cat "branches/$1/current").$2"; }

# The polls are an hour apart, so every step below depends on inotify.
start() {
  "$PROGRAM" watch office branches --poll 1h --settle 200ms 2>> log &
  watcher=$!
}

mkdir -p office branches/north/receipts branches/south/receipts "branches/old town/receipts"
cat > office/waves.json <<'END'
{"waves": [
  {"branches": ["north", "south"], "required": 2},
  {"branches": ["old town", "away"], "required": 1, "roll_back_at": 1}
]}
END

start
trap 'kill $watcher 2> /dev/null || true' EXIT
wait_for test -e office/status.txt
if "$PROGRAM" watch office branches; then echo "a second watcher started"; exit 1; fi

# A list that's still open isn't released, though its writer pauses for longer than --settle.
exec 3> office/prices.csv
printf 'aspirin,' >&3
sleep 1
test ! -e branches/north/current
echo 3.50 >&3
exec 3>&-
wait_for has north aspirin,3.50
wait_for has south aspirin,3.50
test "$(cat branches/north/current)" = "1-$(sha256sum office/prices.csv | cut -c1-16)"

answer north accepted
wait_for grep -q 'wave 1 needs 1 more' office/status.txt
test ! -e "branches/old town/current"
answer south accepted
wait_for has "old town" aspirin,3.50
answer "old town" accepted
wait_for grep -q complete office/status.txt
grep -q '^away .*offline' office/status.txt

# This list arrives by a rename, and is rejected while the watcher is dead.
echo aspirin,350 > office/next
mv office/next office/prices.csv
wait_for has north aspirin,350
wait_for has south aspirin,350
answer north accepted
answer south accepted
wait_for has "old town" aspirin,350
kill -KILL $watcher
wait $watcher || true
answer "old town" rejected
start
for branch in north south "old town"; do wait_for has "$branch" aspirin,3.50; done
wait_for grep -q 'rejected 2: by the test' office/status.txt

# A pipe in place of a receipt or a pointer can't hang the watcher.
echo aspirin,3.60 > office/prices.csv
wait_for has north aspirin,3.60
wait_for has south aspirin,3.60
rm "branches/old town/current"
mkfifo "branches/old town/current" "branches/north/receipts/$(cat branches/north/current).rejected"
wait_for has north aspirin,3.50
"$PROGRAM" rollback office 3
wait_for has south aspirin,3.50

# A trial outlasts a restart, and hurry ends it.
sed -i 's/"required": 2/&, "trial_seconds": 604800/' office/waves.json
echo aspirin,3.70 > office/prices.csv
wait_for has north aspirin,3.70
wait_for has south aspirin,3.70
answer north accepted
answer south accepted
wait_for grep -q 'wave 1 on trial until' office/status.txt
until=$(grep -o 'on trial until .*' office/status.txt)
kill -KILL $watcher
wait $watcher || true
rm office/status.txt "branches/old town/current"
start
wait_for grep -qs "$until" office/status.txt
wait_for has "old town" aspirin,3.50
"$PROGRAM" hurry office 4
wait_for has "old town" aspirin,3.70
wait_for grep -q 'wave 2 needs 1 more to accept (hurried)' office/status.txt

# An earlier list is reissued past a bad one, which isn't released again though it's still saved.
echo aspirin,370 > office/prices.csv
wait_for has north aspirin,370
if "$PROGRAM" reissue office 4 2> refusal; then echo "it overtook version 5"; exit 1; fi
grep -q 'version 5' refusal
"$PROGRAM" rollback office 5
"$PROGRAM" reissue office 4
wait_for grep -q '^6-' branches/north/current
kill -KILL $watcher
wait $watcher || true
rm office/status.txt
start
wait_for test -e office/status.txt
sleep 1
grep -q '^6-' branches/north/current
has north aspirin,3.70

# Nor is it released if it's touched, saved again, or packed and unpacked with the rest of OFFICE.
touch office/prices.csv
sleep 1
echo aspirin,370 > office/prices.csv
sleep 1
kill -KILL $watcher
wait $watcher || true
rm office/status.txt
tar cf office.tar office
rm -r office
tar xf office.tar
start
wait_for test -e office/status.txt
sleep 1
grep -q '^6-' branches/north/current

# Only a reissue sends it.
"$PROGRAM" halt office 6
"$PROGRAM" reissue office 5
wait_for has north aspirin,370
wait_for grep -q '^south  *7 ' office/status.txt

# With nothing to do, it starts no rounds.
sleep 1
cp office/status.txt quiet
sleep 1
cmp office/status.txt quiet

kill -TERM $watcher
status=0
wait $watcher || status=$?
trap - EXIT
test $status = 143
