// Runs the real main on a simulated network, disk and clock. The tests of what callers and
// caseworkers do with it are in scenes/.
import server/scenarios { run_command }
import ./helpers { spellings_file }

with scenarios

pub const token = "a-token-of-sixteen-bytes"

pub fn with_server(scenario: fn()) {
  scenarios.run(
    main,
    settings: [
      "--listen",
      "127.0.0.1:8090",
      "--spellings",
      "spellings.txt",
      "CASEWORKERS=maya:{token}",
    ],
    files: [("spellings.txt", spellings_file)],
    scenario,
  )
}

// ## Starting

test "the server doesn't start with spellings that it can't read" {
  scenarios.run(main, autostart: false, files: [("bad.txt", "letters: k = q\nk = c\n")], () => {
    outcome = run_command("--listen 127.0.0.1:8090 --spellings bad.txt")
    expect outcome.exit_code == 2 and outcome.stderr.contains("line 2 of")
  })
}

test "half of the TLS settings doesn't mean serving in the clear" {
  scenarios.run(
    main,
    autostart: false,
    settings: ["CASEWORKERS=maya:{token}"],
    files: [("none.txt", "")],
    () => {
      outcome = run_command("--listen 127.0.0.1:8090 --spellings none.txt --certificate line.pem")
      expect outcome.exit_code == 2 and outcome.stderr.contains("go together")
    },
  )
}
