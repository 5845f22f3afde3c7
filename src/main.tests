// The server's options, and its shutdown. What players see is tested in scenes/.
import server/scenarios { CommandResult, checkpoint, run_command, send_sigterm, wait }
import ./scenes/players { four, gather, receive, send, with_server }

test "--turn-seconds sets the length of a turn" with scenarios {
  seconds = each(5, 1200)
  with_server(turn_seconds: seconds, () => {
    gather(four)
    expect send("ann", "start").ends_with("  You have {seconds.with_commas()} seconds.\n")
    wait(Duration.from_seconds(seconds - 1))
    expect receive("ann") == ""
    wait(2s)
    expect receive("ann").starts_with("Time is up")
  })
}

test "a bad option exits with 2, and a port in use with 1, before listening" with scenarios {
  with_server(() => {
    for seconds in [0, 1201] {
      expect run_command("--listen 127.0.0.1:8091 --turn-seconds {seconds}")
        == CommandResult { exit_code: 2, stderr: "error: --turn-seconds must be 1 to 1200\n" }
    }

    for (arguments, exit_code) in [("", 2), ("--listen 127.0.0.1:8090", 1)] {
      ended = run_command(arguments)
      expect ended.exit_code == exit_code
      expect not (ended.stdout + ended.stderr).contains("listening on")
    }
  })
}

test "a shutdown says goodbye, and doesn't wait for an idle player" with scenarios {
  with_server(() => {
    gather(["ann"])
    since = checkpoint()
    send_sigterm()
    expect receive("ann") == "The server is shutting down. Goodbye.\n"
    expect since.exit_codes() == [0]
  })
}
