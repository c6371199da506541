// The tests in end_to_end/ use these to run the real main on a simulated machine.
import server/scenarios { CommandResult }
import ./end_to_end/helpers/inputs { barns_file, weather_file }

pub fn with_tool(scene: fn()) {
  files = [("barns", barns_file.bytes), ("weather", weather_file.bytes)]
  scenarios.run(main, autostart: false, files: files, scene)
}

pub fn refused(message: Str) -> CommandResult {
  CommandResult { exit_code: 2, stderr: "dairy: {message}\n" }
}
