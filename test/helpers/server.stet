// Starts, kills and stops the built server.
//
// A script starts in an empty folder, with the program's path in PROGRAM, a free port in PORT, and
// its address in URL.
import exec
import settings
import ./check { check }

pub type Server { child: exec.Child, variables: List<exec.EnvVar> }

pub fn start() -> Server { Server { child: launch([]), variables: [] } }

// Starts it with little memory, and with its data in a folder of this name.
pub fn start_small(data: Setting, memory: Setting = "64M") -> Server {
  variables: List<exec.EnvVar> = [
    exec.EnvVar { name: "STET_MEMORY", value: memory },
    exec.EnvVar { name: "DATA", value: data },
  ]

  Server { child: launch(variables), variables }
}

pub fn Server.kill_and_restart(edit self) {
  _ = exec.stop(@child, :kill, 0s)
  @child = launch(@variables)
}

pub fn Server.stop(self) {
  check(exec.stop(@child, :term, 20s) is :exited(0), "the server stops cleanly")
}

// Waits until the server says that it's ready.
fn launch(take variables: List<exec.EnvVar>) -> exec.Child {
  program = settings.program("PROGRAM") else panic("PROGRAM isn't set")
  options = exec.Start { output: :pipe, settings: variables, overrides: exec.any_environment() }
  :started(child) = exec.start(program, options) else panic("the server didn't start")
  check(Exec.stream(child, :output)?.next() is not none, "the server starts")
  child
}
