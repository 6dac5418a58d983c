// These tests run the real main on a simulated machine.
import server/scenarios { CommandResult, run_command, write_file }
import ./samples

const site = "--latitude 52 --longitude -1.5 --height 90"

fn with_tool(scene: fn()) {
  scenarios.run(main, autostart: false, files: [("start.tle", samples.delta_debris)], scene)
}

fn refusal(exit_code: u8, message: Str) -> CommandResult {
  CommandResult { exit_code, stderr: "refit: {message}\n" }
}

test "each sighting's residual is printed beside its time" with scenarios {
  with_tool(() => {
    write_file("seen", "\u{feff}2006-06-25T20:00:00.050Z 10 20\n")
    expect run_command("start.tle seen {site}").stdout.contains("1  2006-06-25T20:00:00.050Z")
  })
}

test "a mistake in a file is reported with its name" with scenarios {
  with_tool(() => {
    write_file("seen", "\n2006-06-25T20:00:00.050Z 400 20\n")
    expect run_command("start.tle seen {site}")
      == refusal(1, "seen: line 2: the azimuth must be from 0 to 360 degrees")
    expect run_command("seen seen {site}")
      == refusal(1, "seen: expected one two-line element set, with or without a name above it")
    expect run_command("start.tle lost {site}") == refusal(2, "\"lost\": no such file or folder")
  })
}

test "a number that's out of range is refused" with scenarios {
  with_tool(() => {
    result = run_command("start.tle seen --latitude 91 --longitude 0")
    expect result.exit_code == 2 and result.stderr.contains("must be from -90 to 90")
  })
}
