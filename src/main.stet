import cli
import io
import json
import ./funding/allocation { allocate }
import ./funding/round { FundingRound }
import ./report

const exit_invalid_round = 1
const exit_unreadable = 2
const exit_conflicts = 3
const exit_output_lost = 4

// Divides the funding round that a JSON file describes. With no file, it reads standard input.
data Options {
  file: cli.FileOrDash?,
  as_json: Bool,  // print JSON in place of the report
}

Options is cli.Cli { file as "FILE", as_json as "--json" }

fn main() -> u8 {
  options = cli.read<Options>("allot") catch e { return cli.report(e) }
  input = io.reader_or_stdin(options.file?.path()).read_all() catch e {
    return io.report(exit_unreadable, "allot: {e}")
  }

  // The read is strict, since a misspelled `holding` would otherwise cost a lead their rights.
  round = json.decode_strict<FundingRound>(input) catch e {
    return io.report(exit_invalid_round, "allot: {e}")
  }

  outcome = allocate(round) catch e { return io.report(exit_invalid_round, "allot: {e}") }

  output = if options.as_json {
    json.pretty(json.encode(outcome)) + "\n"
  } else {
    report.render(round, outcome)
  }

  io.write_stdout(output) catch e {
    return io.report(exit_output_lost, "allot: output was lost: {e}")
  }

  if outcome.conflicts.is_empty() { 0 } else { exit_conflicts }
}
