import ./plan { Wave }
import ./rollout { State, Verdict }
import ./samples { numbered }

fn three_waves() -> Plan {
  Plan {
    waves: [
      Wave { branches: Set.of(["a", "b", "c"]), required: 2 },
      Wave { branches: Set.of(["d", "e"]), required: 1 },
      Wave { branches: Set.of(["f"]), required: 1 },
    ],
  }
}

fn Ledger.save_list(edit self) { @add(numbered(1).checksum, three_waves(), Moment.epoch()) }

fn Ledger.hear(edit self, number: version.Number, verdict: Verdict, branches: Str) {
  for branch in branches.words() {
    @record(Receipt { branch, version: numbered(number), verdict })
    @widen()
  }
}

// Lists what's due at the branches a to f, if their folders are empty.
fn Ledger.picture(self) -> Text {
  "a b c d e f".words()
    .map(branch => match @due(branch, none) {
      :list(due) => "{due.number}"
      :no_list => "x"
      :as_it_is => "-"
    })
    .join(" ")
}

fn with_first_list_everywhere() -> Ledger {
  var ledger = Ledger.new()
  ledger.save_list()
  ledger.hear(1, :accepted, "a b c d e f")
  ledger
}

test "a list is due at one wave after another" {
  var ledger = Ledger.new()
  ledger.save_list()
  expect ledger.picture() == "1 1 1 - - -"
  ledger.hear(1, :accepted, "a c")
  expect ledger.picture() == "1 1 1 1 1 -"
  ledger.hear(1, :accepted, "e")
  expect ledger.picture() == "1 1 1 1 1 1"
}

test "late receipts for an older list widen neither it nor the newer one" {
  var ledger = with_first_list_everywhere()
  ledger.save_list()
  ledger.save_list()
  ledger.hear(2, :accepted, "a b c")
  expect ledger.picture() == "3 3 3 1 1 1"
  ledger.hear(2, :rejected("no"), "a b")
  expect ledger.picture() == "3 3 3 1 1 1"
}

test "a rollback gives each branch its own last good list" {
  var ledger = with_first_list_everywhere()
  ledger.save_list()
  ledger.hear(2, :accepted, "a b d")
  ledger.save_list()
  ledger.hear(3, :accepted, "a c")
  ledger.hear(3, :rejected("no"), "d e")

  // c and e never accepted the second list, and the third never reached f.
  expect ledger.picture() == "2 2 1 2 1 2"
  ledger.hear(2, :accepted, "c")
  expect ledger.picture() == "2 2 2 2 1 2"
  ledger.hear(2, :rejected("no"), "a b")
  expect ledger.picture() == "1 1 1 1 1 1"
}

test "a first list that's rolled back leaves nothing to restore" {
  var ledger = Ledger.new()
  ledger.save_list()
  ledger.hear(1, :accepted, "a")
  ledger.hear(1, :rejected("no"), "b c")
  expect ledger.picture() == "x x x - - -"
}

test "a halted list stays where it is, except at the branch that rejected it" {
  var ledger = with_first_list_everywhere()
  ledger.save_list()
  ledger.hear(2, :rejected("no"), "a")
  expect ledger.due("a", numbered(2)) == :list(numbered(1))
  expect ledger.due("b", numbered(2)) == :list(numbered(2))
  expect ledger.due("c", numbered(1)) == :list(numbered(1))
}

test "a list that was overtaken partway goes to no new branch" {
  var ledger = with_first_list_everywhere()
  ledger.save_list()
  ledger.hear(2, :accepted, "a b")
  ledger.save_list()
  expect ledger.due("d", numbered(2)) == :list(numbered(2))
  expect ledger.due("e", numbered(1)) == :list(numbered(1))
}

test "a branch that's long been away still has its last good list, after that's retired" {
  var ledger = with_first_list_everywhere()
  for number in 2..=5 {
    ledger.save_list()
    ledger.hear(number, :accepted, "a b d e f")
    ledger.retire(2)
  }

  expect ledger.retired == 3 and ledger.picture() == "5 5 5 5 5 5"
  ledger.obey(:roll_back, 5)
  expect ledger.picture() == "4 4 1 4 4 4"
  ledger.obey(:roll_back, 4)
  expect ledger.picture() == "3 3 1 3 3 3"
  expect ledger.obey(:roll_back, 3) fails Refusal.unknown_version
}

test "a branch doesn't keep a list that was rolled back and retired while it was away" {
  var ledger = Ledger.new()
  ledger.save_list()
  ledger.obey(:roll_back, 1)
  ledger.save_list()
  ledger.hear(2, :accepted, "a b d")
  ledger.obey(:halt, 2)
  ledger.retire(1)
  expect ledger.retired == 1 and ledger.due("c", numbered(1)) == :no_list
}

test "a branch that was away for a rollback doesn't keep that list because a later one is halted" {
  var ledger = Ledger.new()
  for _ in 0..2 { ledger.save_list() }
  ledger.obey(:roll_back, 2)
  ledger.save_list()
  ledger.obey(:halt, 3)
  expect ledger.due("c", numbered(2)) == :no_list
  ledger.hear(1, :accepted, "c")
  expect ledger.due("c", numbered(2)) == :list(numbered(1))
}

// A new branch's folder may begin as a copy of another's.
test "a rolled-back list is taken from a branch that holds it, though it was never sent there" {
  var ledger = Ledger.new()
  ledger.save_list()
  expect ledger.due("f", numbered(1)) == :as_it_is
  ledger.obey(:roll_back, 1)
  expect ledger.due("f", numbered(1)) == :no_list and ledger.due("f", none) == :as_it_is
}

// Version 2 was overtaken before it reached f, and it's been retired.
fn with_second_list_retired() -> Ledger {
  var ledger = with_first_list_everywhere()
  ledger.save_list()
  ledger.hear(2, :accepted, "a b")
  ledger.save_list()
  ledger.hear(3, :accepted, "a b d")
  ledger.retire(1)
  ledger
}

test "a retired version's acceptance counts only for a branch that it reached, and only there" {
  earlier = with_second_list_retired()
  var ledger = copy earlier
  ledger.hear(2, :accepted, "f stranger")
  other = Version { number: 2, checksum: "fedcba9876543210" }
  ledger.record(Receipt { branch: "c", version: other, verdict: :accepted })
  expect ledger == earlier

  ledger.hear(2, :accepted, "e")
  expect ledger.rollouts == earlier.rollouts
  ledger.obey(:roll_back, 3)
  expect ledger.picture() == "2 2 1 1 2 1"
}

test "a ledger that lacks a receipt for a retired version is seen to be out of date" {
  earlier = with_second_list_retired()
  var later = copy earlier
  later.hear(2, each(Verdict.accepted, Verdict.rejected("no")), "e")
  expect later.remembers(earlier) and not earlier.remembers(later)
}

test "the spare behind a retired reissue is the list that came between it and its original" {
  var ledger = with_first_list_everywhere()
  for number in 2..=3 {
    ledger.save_list()
    ledger.hear(number, :accepted, "c")
  }

  ledger.obey(:halt, 3)
  ledger.reissue(2, three_waves(), Moment.epoch())
  ledger.hear(4, :accepted, "c")
  ledger.save_list()
  ledger.hear(5, :accepted, "a b d")
  ledger.retire(1)
  expect ledger.past.good_for("c") == [numbered(3), numbered(4)]
  ledger.hear(4, :rejected("no"), "c")
  expect ledger.last_good("c") == numbered(3)
}

test "only a branch that has gone silent makes the ledger grow, and it keeps no later list" {
  var ledger = Ledger.new()
  is_closed = each(false, true)
  for number in 1..=50 {
    checksum = version.checksum_of("{number}")
    ledger.add(checksum, three_waves(), Moment.epoch())
    for branch in "a b c d e f".words() {
      if is_closed and branch == "c" and number > 1 { continue }
      ledger.record(Receipt { branch, version: Version { number, checksum }, verdict: :accepted })
      ledger.widen()
    }

    ledger.retire(2)
  }

  names = ledger.past.records.values().sum(record => record.accepted.size + record.unanswered.size)
  expect names == if is_closed { 5 + 48 } else { 6 }
  expect ledger.checksums().size == if is_closed { 4 } else { 3 }
}

// The first release wrote this. Version 3 was reissued as 4, which was rolled back, and again as 5,
// which b rejected. Before those, a had accepted 2, and b only 1.
const first_format: [u8] = embed "../test/ledger_v1.json"

test "a ledger in the first format loses nothing, and its reissues are known for what they are" {
  var ledger = json.decode_saved<Ledger>(first_format)
  expect ledger.rollouts.map(each => each.state)
    == [State.rolled_back(:reissue(4)), :rolled_back(:operator), :halted(:rejections)]
  expect ledger.rollouts.map(each => each.accepted.keys().join(" ")) == ["a b", "a", "a"]
  expect ledger.rollouts[2].rejected["b"] == "dear"
  expect ledger.last_good("a")?.number == 5 and ledger.last_good("b")?.number == 1
  expect json.decode_saved<Ledger>(json.encode(ledger)) == ledger

  ledger.obey(:roll_back, 5)
  expect ledger.last_good("a") == Version { number: 2, checksum: version.checksum_of("B") }
}

test "in the first format, only a version with the bytes of the one before it is a reissue" {
  source = first_format.replace(`4,"checksum":"6b`, `4,"checksum":"00`)
  expect json.decode_saved<Ledger>(source).rollouts.all(each => each.since_original == 0)
}

// The last release before trials wrote this. It has retired, reissued and halted versions.
const before_trials: [u8] = embed "../test/ledger_v2_before_trials.json"

test "a ledger from before there were trials loses nothing, and gains only defaults" {
  ledger = json.decode_saved<Ledger>(before_trials)
  var written = json.encode(ledger)
  for default in [`,"trial_seconds":0`, `,"trials":{}`, `,"is_hurried":false`] {
    written = written.replace(default, "")
  }

  expect written.bytes == before_trials
}

// The last release that kept the time of prices.csv, as "leftovers", wrote this. Version 3, C, was
// rolled back, and 2, B, was reissued as 4.
const with_time_of_prices: [u8] = embed "../test/ledger_v2_with_time_of_prices.json"

test "a ledger that has the time of prices.csv loses only that, and holds back the same list" {
  ledger = json.decode_saved<Ledger>(with_time_of_prices)
  (rest, _) = with_time_of_prices.cut_bytes(`,"leftovers":`)
  expect json.encode(ledger).bytes == concat([rest, "}"])
  expect ["A", "B", "C"].map(prices => ledger.is_new(version.checksum_of(prices)))
    == [true, false, false]
}
