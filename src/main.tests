// These tests run the real main on a simulated machine.
import server/scenarios { CommandResult, run_command, start_command, write_file }

const bungalow: Str = embed "../examples/bungalow.json"
const bungalow_report: Str = embed "../examples/bungalow.txt"

// Runs a test's commands on a machine that has the example as job.json.
fn with_tool(scene: fn()) {
  scenarios.run(main, autostart: false, files: [("job.json", bungalow)], scene)
}

test "the example needs two positions" with scenarios {
  with_tool(() => {
    expect run_command("job.json") == CommandResult { stdout: bungalow_report }
  })
}

test "a lift that's impossible exits with 1" with scenarios {
  with_tool(() => {
    write_file("job.json", bungalow.replace(`"weight": 600`, `"weight": 60000`))
    expect run_command("job.json") == CommandResult {
      exit_code: 1,
      stdout: """
        There's no plan.
        No place suits lift 10 (Porch): the load is 60,150 kg, and the best place can carry 8,500 kg.

        """,
    }
  })
}

test "bad input exits with 2" with scenarios {
  with_tool(() => {
    expect run_command("x")
      == CommandResult { exit_code: 2, stderr: "crane: \"x\": no such file or folder\n" }
    write_file("empty.json", `{}`)
    expect run_command("empty.json")
      == CommandResult { exit_code: 2, stderr: "crane: \"site\": is needed\n" }
    expect run_command("").exit_code == 2
    expect run_command("--help").stdout.contains("usage")
  })
}

test "a reader that goes away ends the tool with 141" with scenarios {
  with_tool(() => {
    process = start_command("job.json")
    process.close_output()
    expect process.wait_for_exit(1m) == 141
  })
}

test "the largest numbers don't overflow" with scenarios {
  with_tool(() => {
    write_file(
      "job.json",
      """
        \{
          "site": \{"cell_size": 50000, "trench_clearance": 25000, "plan": ["..", ".T"]},
          "crane": \{
            "length": 0.001, "width": 0.001, "rigging": 1,
            "loads": [\{"reach": 0, "capacity": 1000000000}, \{"reach": 100000, "capacity": 1000000000}]
          },
          "panels": [\{
            "name": "Far", "weight": 999999999,
            "delivery": [-75000, 25000], "position": [25000, -75000], "size": [100000, 100000]
          }]
        }
        """,
    )
    result = run_command("job.json")
    expect result.exit_code == 0
    expect result.stdout.contains("100000.000  100000.000  1,000,000,000  1,000,000,000  100%")
  })
}
