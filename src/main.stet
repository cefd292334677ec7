// tenant-rights BUILDING PROPOSAL [--json]
//
// A small command that drives the library. It's the only module that reads or writes anything.
import cli
import io
import json
import system
import ./building { Building }
import ./proposal { Proposal }
import ./report { Report, Verdict }
import ./rights
import ./summary

// Tests a proposed lease against the promises made to a building's tenants. Both files are JSON.
// Exits with 0 if the deal is clear, 3 if it's conditional and 4 if it's blocked.
data Options {
  building: cli.File,
  proposal: cli.File,
  json: Bool,  // print the report as JSON
}

Options is cli.Cli { building as "BUILDING", proposal as "PROPOSAL" }

const output_lost: u8 = 1
const bad_input: u8 = 2

table exit_code(verdict: Verdict) -> u8 {
  :clear       => 0
  :conditional => 3
  :blocked     => 4
}

data Failure { code: u8, message: Text }

fn read_file(file: cli.File) -> List<u8> {
  io.read(file.path()) catch e { fail Failure { code: bad_input, message: "{e.unquoted()}" } }
}

fn refused(file: cli.File, reason: Str) -> Failure {
  Failure { code: bad_input, message: "{file.text()}: {reason}" }
}

fn render(options: Options, proposal: Proposal, report: Report) -> Text {
  if options.json {
    "{json.pretty(json.encode(report))}\n"
  } else {
    summary.describe(proposal, report)
  }
}

fn run(options: Options) -> Verdict {
  building_json = read_file(options.building)
  proposal_json = read_file(options.proposal)
  building = Building.from_json(building_json) catch e { fail refused(options.building, "{e}") }
  proposal = Proposal.from_json(proposal_json) catch e { fail refused(options.proposal, "{e}") }
  report = rights.check(building, proposal) catch e { fail refused(options.proposal, "{e}") }
  io.write_stdout(render(options, proposal, report)) catch e {
    fail Failure { code: output_lost, message: "the report is incomplete: {e.unquoted()}" }
  }

  report.verdict
}

fn main() -> u8 {
  options = cli.read<Options>("tenant-rights") catch e { return cli.report(e) }
  verdict = run(options) catch failure {
    return io.report(failure.code, "tenant-rights: {system.unquoted_line(failure.message)}")
  }

  exit_code(verdict)
}
