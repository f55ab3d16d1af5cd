// What the command answers when it gives no plan.
import server/scenarios { CommandResult }

// The job is in order, but some lift is impossible.
pub fn no_plan(lines: [Str]) -> CommandResult {
  CommandResult { exit_code: 1, stdout: "There's no plan.\n{lines.join("\n")}\n" }
}

// The job is refused.
pub fn bad_input(message: Str) -> CommandResult {
  CommandResult { exit_code: 2, stderr: "crane: {message}\n" }
}

pub fn off_the_plan(index: Int) -> CommandResult {
  bad_input("\"panels[{index}].position\": is off the plan")
}

pub fn on_the_road(index: Int) -> CommandResult {
  advice = "Draw a driveway as firm ground, since every 'R' is taken to be open to the street"
  bad_input("\"panels[{index}]\": lands on the road. {advice}")
}
