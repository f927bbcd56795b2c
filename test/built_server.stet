// Starts and stops the built server for the scripts here. Each of them starts in an empty folder,
// with the program's path in PROGRAM and a free port in PORT.
import exec
import net
import settings
import unix

// Runs the script against a new server, which may have only `max_files` open if that's given.
pub fn with_built_server<E>(max_files: Int? = none, script: fn(net.Port) fails E) {
  program = Env.get("PROGRAM") else panic("PROGRAM isn't set")
  port = settings.port("PORT") else panic("PORT isn't set")
  address = "127.0.0.1:{port}"
  command = if max_files is some(count) {
    exec.any_program("sh", [
      "-c",
      "ulimit -n {count} && exec \"$0\" --listen {address}",
      "{program}",
    ])
  } else {
    exec.any_program(program, ["--listen", address])
  }

  :started(server) = exec.start(command, exec.Start { output: :pipe, error: :inherit })
    else panic("the server didn't start")
  if Exec.stream(server, :output)?.next() is none { panic("the server didn't start") }

  script(port)

  // On Windows, :term is a kill.
  stopped = exec.stop(server, :term, 10s)
  if stopped is not :exited(0) and Process.system() is not :windows {
    panic("the server didn't stop cleanly")
  }
}
