// The tests of the whole command are in end_to_end/, with a file for each subject.
import server/scenarios
import ./end_to_end/files { tissue }

// Plays the scene on a simulated machine that has the command, and the example as tissue.json.
pub fn with_tool(scene: fn()) {
  scenarios.run(main, autostart: false, files: [("tissue.json", tissue.utf8_lossy())], scene)
}
