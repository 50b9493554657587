fn refusal(waves: Str) -> Text {
  _ = parse("\{\"waves\": [{waves}]}") catch e { return "{e}" }
  "accepted"
}

test "a wave's limits have defaults" {
  plan = parse(`{"waves": [{"branches": ["a", "b"], "required": 1}]}`)
  expect plan.waves
    == [Wave { branches: Set.of(["a", "b"]), required: 1, halt_at: 1, roll_back_at: 2 }]
}

test "a plan that could never finish, or would skip a wave, is refused" {
  expect refusal("").contains("at least one wave")
  expect refusal(`{"branches": ["a"], "required": 2}`).contains("more acceptances")
  expect refusal(`{"branches": ["a"], "required": 0}`).contains("required")
  expect refusal(`{"branches": [], "required": 1}`).contains("more acceptances")
}

test "a branch can't be counted twice" {
  expect refusal(`{"branches": ["a", "a"], "required": 2}`) != "accepted"
  twice = `{"branches": ["a"], "required": 1}, {"branches": ["b", "a"], "required": 1}`
  expect refusal(twice).contains("more than one wave")
  expect refusal(twice.replace("}, ", `}, {"branches": ["c"], "required": 1}, `))
    .contains("more than one wave")
}

test "a branch's name can't lead out of the branches' folder" {
  name = each("", ".", "..", "a/b", `a\nb`)
  expect refusal("\{\"branches\": [\"{name}\"], \"required\": 1}").contains("one folder")
}

test "a misspelled limit is refused" {
  expect refusal(`{"branches": ["a"], "required": 1, "rollback_at": 1}`).contains("rollback_at")
}
