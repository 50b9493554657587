const first = Version { number: 1, checksum: "1111111111111111" }

fn started() -> Rollout {
  waves: List<Wave> = [
    Wave { branches: Set.of(["a", "b", "c"]), required: 2 },
    Wave { branches: Set.of(["d", "e", "f"]), required: 1, halt_at: 2, roll_back_at: 3 },
    Wave { branches: Set.of(["g"]), required: 1 },
  ]

  Rollout.new(first, Plan { waves }, Moment.epoch())
}

fn Rollout.hear(edit self, verdict: Verdict, branches: Str, version: Version = first) {
  for branch in branches.words() { @record(Receipt { branch, version, verdict }) }
  @widen()
}

test "a wave opens at the required number of branches, however often one accepts" {
  var rollout = started()
  rollout.hear(:accepted, "a a a")
  expect rollout.open_waves == 1 and not rollout.reaches("d")
  rollout.hear(:accepted, "c")
  expect rollout.open_waves == 2 and rollout.reaches("d") and not rollout.reaches("g")

  // The first wave's third acceptance says nothing about the second wave.
  rollout.hear(:accepted, "b")
  expect rollout.open_waves == 2
}

test "a receipt counts only for its exact version, and from a wave that has opened" {
  var rollout = started()
  verdict = each(Verdict.accepted, Verdict.rejected("no"))
  rollout.hear(verdict, "a b", Version { ..first, number: 2 })
  rollout.hear(verdict, "a b", Version { ..first, checksum: "2222222222222222" })
  rollout.hear(verdict, "d e f stranger")
  expect rollout == started()
}

test "one rejection halts, even beside enough acceptances, and a second rolls back" {
  var rollout = started()
  rollout.record(Receipt { branch: "c", version: first, verdict: :rejected("no") })
  rollout.hear(:accepted, "a b")
  rollout.hear(:rejected("no"), "c")
  expect rollout.state == :halted(:rejections) and rollout.open_waves == 1
  rollout.hear(:rejected("the tills froze"), "a")
  expect rollout.state == :rolled_back(:rejections)
}

test "each wave has its own limits, and an acceptance that's taken back doesn't count" {
  var rollout = started()
  rollout.hear(:accepted, "a b")
  rollout.record(Receipt { branch: "d", version: first, verdict: :accepted })
  rollout.hear(:rejected("no"), "d")
  expect rollout.state == :active and rollout.open_waves == 2
  rollout.hear(:rejected("no"), "e")
  expect rollout.state == :halted(:rejections)
  rollout.hear(:rejected("no"), "f")
  expect rollout.state == :rolled_back(:rejections)
}

test "rejections in different waves aren't added up" {
  var rollout = started()
  rollout.hear(:accepted, "a b")
  rollout.hear(:rejected("no"), "c d e")
  expect rollout.state == :halted(:rejections)
}

test "a resumed list is halted by a new rejection, and rolled back by the old and new together" {
  wave = Wave { branches: Set.of(["a", "b", "c"]), required: 1, roll_back_at: 3 }
  var rollout = Rollout.new(first, Plan { waves: [wave] }, Moment.epoch())
  rollout.hear(:rejected("no"), "a")
  expect rollout.obey(:resume)
  rollout.hear(:rejected("still no"), "a")
  expect rollout.state == :active
  rollout.hear(:rejected("no"), "b")
  expect rollout.state == :halted(:rejections) and rollout.obey(:resume)
  rollout.hear(:rejected("no"), "c")
  expect rollout.state == :rolled_back(:rejections)
}

test "the limit for a rollback applies even if the one for a halt is no lower" {
  wave = Wave { branches: Set.of(["a", "b"]), required: 1, halt_at: each(1, 9), roll_back_at: 1 }
  var rollout = Rollout.new(first, Plan { waves: [wave] }, Moment.epoch())
  rollout.hear(:rejected("no"), "a")
  expect rollout.state == :rolled_back(:rejections)
}

test "a rollout doesn't remember a wave, a receipt or a list that it never had" {
  var earlier = started()
  earlier.record(Receipt { branch: "a", version: first, verdict: :accepted })
  earlier.record(Receipt { branch: "b", version: first, verdict: :accepted })
  var later = copy earlier
  match each(0..3) {
    0 => later.widen()
    1 => later.record(Receipt { branch: "c", version: first, verdict: :accepted })
    else => later.record(Receipt { branch: "c", version: first, verdict: :rejected("no") })
  }

  expect later.remembers(earlier) and not earlier.remembers(later)
  other = Version { ..first, checksum: "2222222222222222" }
  expect not Rollout.new(other, Plan { waves: later.waves }, Moment.epoch()).remembers(started())
}

// Branch a accepted at 0 s, and has to last 4 s for the second wave to open.
fn on_trial() -> Rollout {
  waves: List<Wave> = [
    Wave { branches: Set.of(["a", "b"]), required: 1, halt_at: 2, trial_seconds: 4 },
    Wave { branches: Set.of(["c"]), required: 1 },
  ]

  var rollout = Rollout.new(first, Plan { waves }, Moment.epoch())
  rollout.hear(:accepted, "a")
  rollout.find_a(0s)
  rollout
}

fn Rollout.find_a(edit self, after: Duration, held: Version? = first) {
  var survey = Survey { began_at: Moment.epoch() + after, holdings: Map() }
  if held is some(list) {
    survey.holdings["a"] = Holding { version: list, held_for: after }
  }

  @run_trials(survey, survey.began_at)
  @widen()
}

test "a trial passes at its full length, and no sooner, even if the clock goes back" {
  var rollout = on_trial()
  for after in [1s, -24h, 0s, 4s - 1us] {
    rollout.hear(:accepted, "a")
    rollout.find_a(after)
    expect rollout.open_waves == 1
  }

  rollout.find_a(4s)
  expect rollout.open_waves == 2
}

test "a trial passes only at a branch that's found on that exact version, with no rejection" {
  var rollout = on_trial()
  rollout.find_a(5s, none)
  rollout.find_a(5s, Version { ..first, number: 2 })
  rollout.find_a(5s, Version { ..first, checksum: "2222222222222222" })
  rollout.hear(:rejected("no"), "a")
  rollout.find_a(5s)
  expect rollout.state == :active and rollout.open_waves == 1
}

test "a branch that has passed stays passed while it's offline, unless it rejects the version" {
  var rollout = on_trial()
  expect rollout.obey(:halt)
  rollout.find_a(4s)
  rollout.find_a(5s, none)
  is_rejected = each(false, true)
  if is_rejected { rollout.hear(:rejected("no"), "a") }
  expect rollout.open_waves == 1 and rollout.obey(:resume)
  rollout.find_a(6s, none)
  expect rollout.open_waves == if is_rejected { 1 } else { 2 }
}

test "a rollout doesn't remember a pass or a hurry that it never had" {
  var earlier = on_trial()
  expect earlier.obey(:halt)
  var later = copy earlier
  if each(true, false) { later.find_a(4s) } else { later.hurry() }
  expect later.remembers(earlier) and not earlier.remembers(later)
}
