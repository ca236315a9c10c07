// A *scene* is a test that runs the real server on a simulated network, disk and clock. They're in
// scenes/, with a file for each subject, and they start it here, since `main` is private.
import server/scenarios

pub fn with_server(scenario: fn()) { scenarios.run(main, scenario) }

pub fn with_setting(setting: Str, scenario: fn()) {
  scenarios.run(main, settings: [setting], scenario)
}
