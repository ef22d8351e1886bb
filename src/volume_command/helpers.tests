// The tests in this folder run the real `volume` command on a simulated machine.
import server/scenarios { CommandResult, run_command }

pub fn run_volume(plan_text: Str, options: Str = "") -> CommandResult {
  scenarios.write_file("plan.txt", plan_text)
  run_command("volume plan.txt out {options}")
}
