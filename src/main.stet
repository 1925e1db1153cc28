// doubling PLAY [--sheet] [--tightest N] [--reasons N] [-o FILE]
import cli
import io
import system
import ./casting
import ./chart
import ./play { Play }
import ./script
import ./sheet
import ./statements
import ./wording

// Shares a play's roles among a few performers, and draws their paths as an SVG chart.
data Options {
  play: cli.FileOrDash,  // the play's file, or - for standard input
  out: cli.File?,        // save to this file instead of printing
  sheet: Bool,           // write a cast sheet in plain text instead of the chart
  tightest: Size = 5,    // how many changes to call out
  reasons: Size?,        // show just a missing role's N nearest misses, and those people's others
}

Options is cli.Cli { play as "PLAY", out as "-o --out FILE" }

type Failure = bad_input(Text) | write_failed(Text)

fn read_input(file: cli.FileOrDash) -> List<u8> {
  io.reader_or_stdin(file.path()).read_all() catch e { fail Failure.bad_input("{e.unquoted()}") }
}

fn parse_play(file: cli.FileOrDash, input: [u8]) -> Play {
  text = input.utf8() else fail Failure.bad_input("{file.text()} isn't UTF-8 text")
  script.read(text) catch e {
    fail Failure.bad_input("{file.text()}:{e.line}: {e.message}")
  }
}

// A file that can't be read may be a play, so that's a failure too.
fn refuse_to_overwrite_play(out: Path, input: [u8]) {
  is_play = holds_play(out, input) catch e { fail Failure.write_failed("{e.unquoted()}") }
  if is_play {
    fail Failure.bad_input("the output would overwrite the play")
  }
}

// This goes by what's in the file, since a play that comes through a pipe has no name to compare.
fn holds_play(path: Path, input: [u8]) -> Bool {
  if io.stat(path)?.kind != :file { return false }
  contents = io.read(path)
  contents == input or statements.has_doors_line(contents.utf8_lossy())
}

// Returns whether the casting has no problems, other than cut roles.
fn run(options: Options) -> Bool {
  input = read_input(options.play)
  if options.out is some(out) { refuse_to_overwrite_play(out.path(), input) }
  plan = casting.cast(parse_play(options.play, input))
  problems = wording.problems(plan, options.reasons)
  output = if options.sheet {
    sheet.write(plan, options.tightest, problems)
  } else {
    chart.draw(plan, options.tightest, problems)
  }

  io.save_or_print(options.out?.path(), add => add(output)) catch e {
    fail Failure.write_failed("{e.unquoted()}")
  }

  // Whoever ran the command may not have these in front of them.
  if not options.sheet or options.out is not none {
    for problem in problems {
      if not problem.is_cut { io.print_error("doubling: {problem.headline}") }
    }
  }

  plan.is_ready()
}

fn report(exit_code: u8, message: Str) -> u8 {
  io.report(exit_code, "doubling: {system.unquoted_line(message)}")
}

fn main() -> u8 {
  options = cli.read<Options>("doubling") catch e { return cli.report(e) }
  is_ready = run(options) catch failure {
    return match failure {
      :bad_input(message) => report(2, message)
      :write_failed(message) => report(3, message)
    }
  }

  if is_ready { 0 } else { 1 }
}
