// The operator's commands, run beside the real watcher on a simulated machine.
import server/scenarios { check_all_or_nothing, check_concurrent, run_command, wait }
import ./chain {
  accept, bring_online, expect_picture, expect_refusal, held_label, label, order, reject,
  release_everywhere, save_list, save_plan, start_watcher, status, with_chain,
}

with scenarios

test "a halted list opens no wave and reaches no returning branch, until it's resumed" {
  with_chain(offline: "c", () => {
    _ = start_watcher()
    save_list("A")
    expect_picture("A A - - - -")
    order("halt", 1)
    accept("a b")
    bring_online("c")
    wait(5s)
    expect_picture("A A - - - -")
    expect status().contains("halted by the operator")
    order("resume", 1)
    expect_picture("A A A A A -")
  })
}

test "a rollout that's resumed after a rejection goes on without that branch" {
  with_chain(() => {
    _ = start_watcher("--poll 1h")
    release_everywhere("A")
    save_list("B")
    expect_picture("B B B A A A")
    reject("c")
    accept("a b")
    expect_picture("B B A A A A")
    order("resume", 2)
    expect_picture("B B A B B A")
  })
}

test "a rollback that's ordered while the watcher is down is carried out, and is final" {
  with_chain(() => {
    first = start_watcher()
    release_everywhere("A")
    release_everywhere("B")
    first.signal(:kill)
    order("rollback", 2)
    order("rollback", 2)
    _ = start_watcher()
    expect_picture("A A A A A A")
    expect_refusal("resume", 2, "was rolled back, and that can't be undone")
    expect_refusal("halt", 3, "isn't in the ledger")
    expect_refusal("reissue", 3, "isn't in the ledger")
    expect run_command("halt office 0").exit_code == 2
  })
}

test "a changed plan applies once the list is reissued, and needs new receipts" {
  with_chain(offline: "b c", () => {
    _ = start_watcher()
    save_list("A")
    expect_picture("A - - - - -")
    accept("a")
    save_plan(`{"waves": [{"branches": ["a"], "required": 1}, {"branches": ["f"], "required": 1}]}`)
    order("reissue", 1)
    expect_picture("A - - - - -")
    expect held_label("a") == label(2, "A")
    accept("a")
    expect_picture("A - - - - A")
  })
}

fn with_two_versions(scene: fn()) {
  with_chain(() => {
    process = start_watcher()
    release_everywhere("A")
    save_list("B")
    expect_picture("B B B A A A")
    process.signal(:kill)
    scene()
  })
}

test "two orders at once act as if one came after the other" {
  with_two_versions(
    () => check_concurrent(
      "rollback office 2",
      each("resume office 2", "halt office 1", "hurry office 2"),
    )
  )
}

test "whatever fails, an order is saved whole or not at all" {
  with_two_versions(() => check_all_or_nothing(each("rollback office 2", "hurry office 2")))
}
