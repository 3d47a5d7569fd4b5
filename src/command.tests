// Runs the real main on a simulated machine, for the tests of the whole command.
import server/scenarios { CommandResult }
import ./main
import ./samples { valley }

pub const distances_header =
  "fragment,workshop,distance,limit,match,substituted,workshop_substituted\n"

pub const strays_header =
  "sherd,workshop,distance,limit,status,likely,substituted,workshop_substituted\n"

pub const why_header = "fragment,workshop,distance,limit,element,reading,lowest,highest,remaining\n"

// The machine starts with the example's readings in in.csv.
pub fn with_tool(scene: fn()) {
  scenarios.run(main.main, autostart: false, files: [("in.csv", valley)], scene)
}

pub fn refusal(exit_code: u8, message: Str) -> CommandResult {
  CommandResult { exit_code, stderr: "clay-biplot: {message}\n" }
}
