// These tests run the real main on a simulated machine.
import server/scenarios { CommandResult, run_command, write_file }

with scenarios

const three_waves = `
  {"waves": [
    {"branches": ["a", "b", "c"], "required": 2},
    {"branches": ["d", "e"], "required": 1},
    {"branches": ["f"], "required": 1}
  ]}
  `

fn with_chain(scene: fn()) {
  scenarios.run(main, autostart: false, files: [("office/waves.json", three_waves)], scene)
}

test "check describes the plan, or says what's wrong with it" {
  with_chain(() => {
    expect run_command("check office") == CommandResult {
      stdout: """
        wave 1: needs 2 of 3 to accept, halts at 1 rejection, rolls back at 2
        wave 2: needs 1 of 2 to accept, halts at 1 rejection, rolls back at 2
        wave 3: needs 1 of 1 to accept, halts at 1 rejection, rolls back at 2

        """,
    }

    write_file("office/waves.json", `{"waves": []}`)
    expect run_command("check office") == CommandResult {
      exit_code: 1,
      stderr: "price-waves: \"waves.json\": \"waves\": needs at least one wave\n",
    }
  })
}
