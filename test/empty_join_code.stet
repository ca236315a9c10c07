// An empty JOIN_CODE stops the built server from starting. A scene can't test that, since it takes
// "JOIN_CODE=" to mean that the variable isn't set.
import exec
import settings

fn main() {
  program = settings.program("PROGRAM") else panic("PROGRAM isn't set")
  empty = exec.EnvVar { name: "JOIN_CODE", value: "" }
  options = exec.Start { settings: [empty], overrides: exec.any_environment() }
  ended = exec.run(program, options, timeout: 30s)
  if ended.status is not :exited(2) or not ended.error.contains("JOIN_CODE: is empty") {
    panic("the server didn't refuse an empty join code")
  }
}
