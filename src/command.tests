// Runs the real main on a simulated machine, for other tests.
import server/scenarios
import ./main

pub fn with_tool(scene: fn()) { scenarios.run(main.main, autostart: false, files: [], scene) }
