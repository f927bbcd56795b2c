// Starting and stopping the server.
import server/scenarios { checkpoint, run_command, send_sigterm }
import ./scenes { exchange, receive, seat, time_since }

// Runs the real main on a simulated network and clock, so a wait takes no time and a race can be
// repeated. src/scenes.tests has the ways to talk to it.
pub fn with_server(turn_time: Str? = none, scenario: fn()) {
  var settings: List<Str> = ["--listen", "127.0.0.1:8090"]
  if turn_time is some(time) { settings.extend(["--turn-time", time]) }
  scenarios.run(main, settings: settings, scenario)
}

test "a bad option is named on standard error, and the exit code is 2" with scenarios {
  (arguments, option) =
    each(("", "--listen"), ("--listen 127.0.0.1:8090 --turn-time 500ms", "--turn-time"))
  scenarios.run(main, autostart: false, () => {
    ended = run_command(arguments)
    expect ended.exit_code == 2 and ended.stdout == ""
    expect ended.stderr.lines()[0].contains(option)
  })
}

test "on a port that's in use, the exit code is 1" with scenarios {
  with_server(() => {
    ended = run_command("--listen 127.0.0.1:8090")
    expect ended.exit_code == 1 and ended.stdout == ""
  })
}

test "a shutdown says goodbye, and doesn't wait for an idle client" with scenarios {
  with_server(() => {
    seat(["ann"])
    since = checkpoint()
    send_sigterm()
    expect since.exit_codes() == [0]
    expect time_since(since) < 1s
    expect receive("ann") == "The server is shutting down. Goodbye.\n"
  })
}

test "a shutdown says goodbye to a client that's slowed, or partway through a line" with scenarios {
  with_server(() => {
    seat(["ann"])
    _ = exchange("ann", each("\n".repeat(150), "howl", "o".repeat(400)))
    send_sigterm()
    expect receive("ann") == "The server is shutting down. Goodbye.\n"
  })
}

test "a shutdown doesn't promise anybody a held seat" with scenarios {
  with_server(() => {
    seat(["ann", "bob", "cy"])
    send_sigterm()
    for name in ["ann", "bob", "cy"] {
      expect receive(name) == "The server is shutting down. Goodbye.\n"
    }
  })
}
