// Runs the real main on a simulated machine, for main.tests and the main_*.tests beside it.
import server/scenarios
import ./main

// The file `either` holds the one byte 7e, which is `or y`.
pub fn with_tool(scene: fn()) {
  scenarios.run(main.main, autostart: false, files: [("either", "~")], scene)
}
