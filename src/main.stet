// numasim [OPTIONS] FILE
//
// Exits with 1 for a mistake in the scenario, with 2 for a wrong option or a file that can't be
// read, with 3 if output was lost, with 102 if memory ran out, and with 141 if its reader closed
// the pipe.
import cli
import io
import system
import ./kernel { Positive, Tuning }
import ./parser
import ./report
import ./simulation
import ./tracing

// Simulates a kernel that moves tasks toward their memory and pages toward their tasks, and reports
// whether that paid.
data Options {
  file: cli.FileOrDash,         // the scenario, or - for standard input
  sample_every: Positive = 32,  // sample one access in N
  half_life: Positive = 4,      // halve the counts every N ticks
  page_limit: Size = 1_000,     // move at most N pages in a tick
  task_limit: Size = 4,         // make at most N task moves or swaps in a tick
  trace: tracing.Detail?,       // before the report, list the moves, or the samples too
  seed: u64 = 1,                // chooses the random accesses and samples
}

Options is cli.Cli { file as "FILE", trace as "--trace" }

fn Options.tuning(self) -> Tuning {
  Tuning {
    sample_every: @sample_every,
    half_life: @half_life,
    page_limit: @page_limit,
    task_limit: @task_limit,
  }
}

fn complain(exit_code: u8, message: Str) -> u8 {
  io.report(exit_code, "numasim: {system.unquoted_line(message)}")
}

fn main() -> u8 {
  options = cli.read<Options>("numasim") catch e { return cli.report(e) }
  input = io.reader_or_stdin(options.file.path()).read_all() catch e { return complain(2, "{e}") }
  text = input.utf8() else return complain(1, "the scenario isn't UTF-8")
  plan = parser.parse(text) catch e {
    return complain(1, if e.line is some(line) { "line {line}: {e.message}" } else { e.message })
  }

  io.with_stdout(add => {
    outcome = simulation.run(plan, options.tuning(), options.seed, (tick, event) => {
      if options.trace is some(detail) and detail.includes(event) {
        add(tracing.line(plan, tick, event))
      }
    })

    add(report.text(plan, outcome))
  }) catch e {
    return complain(3, "the output is incomplete: {e}")
  }

  0
}
