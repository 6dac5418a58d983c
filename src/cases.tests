// The fixed cases. In cases/, each has a starting set (NAME.tle), sightings (NAME.seen) and options
// (NAME.options). Those whose whole output is compared have a NAME.report too.
import server/scenarios { CommandResult, run_command, write_file }
import ./main { with_tool }

const files = embed "cases/"

fn file(name: Str) -> Text {
  (_, contents) = files.first_where(it => it.0 == name) else panic("no {name}")
  contents.utf8_lossy()
}

pub data Case { start: Text, seen: Text, options: Text }

pub fn load(name: Str) -> Case {
  Case {
    start: file("{name}.tle"),
    seen: file("{name}.seen"),
    options: file("{name}.options").trim_end(),
  }
}

pub fn Case.without_option(self, option: Str) -> Case {
  require @options.contains(option)

  Case { ..self, options: @options.replace(option, "") }
}

// Keeps just the sightings that are on these lines.
pub fn Case.with_only_lines(self, line_numbers: [Int]) -> Case {
  Case { ..self, seen: line_numbers.map(number => "{@seen.lines()[number - 1]}\n").join("") }
}

// Runs the real main on a simulated machine, where the two files are named start.tle and seen.
pub fn Case.run(self, more_options: Str = "") -> CommandResult {
  var outcome: CommandResult? = none
  with_tool(() => {
    write_file("start.tle", @start)
    write_file("seen", @seen)
    outcome = run_command("start.tle seen {@options} {more_options}")
  })

  outcome else panic("the command wasn't run")
}

pub fn expected(name: Str) -> CommandResult { CommandResult { stdout: file("{name}.report") } }

pub fn expect_report(name: Str) { expect load(name).run() == expected(name) }
