// Starts and stops the built server.
import exec
import settings

pub type Server { process: exec.Child, variables: List<exec.EnvVar> }

// The arguments are its STET_MEMORY, DATA and MAX_ENTRIES.
pub fn Server.new(
  memory: Literal? = none,
  folder: Literal? = none,
  max_entries: Literal? = none,
) -> Server {
  var variables = List<exec.EnvVar>()
  if memory is some(it) {
    variables.push(exec.EnvVar { name: "STET_MEMORY", value: "{it}" })
  }

  if folder is some(it) { variables.push(exec.EnvVar { name: "DATA", value: "{it}" }) }
  if max_entries is some(it) {
    variables.push(exec.EnvVar { name: "MAX_ENTRIES", value: "{it}" })
  }

  Server { process: start(variables), variables }
}

pub fn Server.stop(self) {
  if exec.stop(@process, :term, 30s) is not :exited(0) { panic("the server didn't stop cleanly") }
}

pub fn Server.restart(edit self) {
  @stop()
  @process = start(@variables)
}

pub fn Server.kill_and_restart(edit self) {
  _ = exec.stop(@process, :kill, 0s)
  @process = start(@variables)
}

fn start(variables: List<exec.EnvVar>) -> exec.Child {
  program = settings.program("PROGRAM") else panic("PROGRAM isn't set")
  options = exec.Start {
    output: :pipe,
    error: :inherit,
    settings: variables,
    overrides: exec.any_environment(),
  }

  :started(process) = exec.start(program, options) else panic("the server didn't start")
  if Exec.stream(process, :output)?.next() is none { panic("the server didn't start") }
  process
}
