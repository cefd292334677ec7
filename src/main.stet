// tenant-rights BUILDING PROPOSAL [--json] [--find [--max-area N]]
//
// A small command that drives the library. It's the only module that reads or writes anything.
import cli
import io
import json
import system
import ./building { Building }
import ./inquiry { Inquiry }
import ./proposal { Proposal }
import ./report { Report, Verdict }
import ./rights
import ./search
import ./summary

// Tests a proposed lease against the promises made to a building's tenants. Both files are JSON.
// Exits with 0 if the deal is clear, 3 if it's conditional and 4 if it's blocked.
// With --find, that's the best verdict of any block that's listed, or 4 if there's none.
data Options {
  building: cli.File,
  proposal: cli.File,
  json: Bool,       // print the report as JSON
  find: Bool,       // list the blocks of adjoining suites where the deal could go
  max_area: i128?,  // with --find, leave out blocks of more than N sq ft
} where find or max_area is none, "--max-area needs --find"

Options is cli.Cli {
  building as "BUILDING", proposal as "PROPOSAL", max_area as "--max-area N"
}

const output_lost: u8 = 1
const bad_input: u8 = 2

table exit_code(verdict: Verdict) -> u8 {
  :clear       => 0
  :conditional => 3
  :blocked     => 4
}

data Failure { code: u8, message: Text }

fn read_file(file: cli.File) -> List<u8> {
  io.read(file.path()) catch e { fail Failure { code: bad_input, message: "{e.unquoted()}" } }
}

fn refused(file: cli.File, reason: Str) -> Failure {
  Failure { code: bad_input, message: "{file.text()}: {reason}" }
}

fn render(options: Options, proposal: Proposal, report: Report) -> Text {
  if options.json {
    "{json.pretty(json.encode(report))}\n"
  } else {
    summary.describe(proposal, report)
  }
}

fn print(text: Str) {
  io.write_stdout(text) catch e {
    fail Failure { code: output_lost, message: "the report is incomplete: {e.unquoted()}" }
  }
}

fn check_deal(options: Options, building: Building, proposal_json: [u8]) -> Verdict {
  proposal = Proposal.from_json(proposal_json) catch e { fail refused(options.proposal, "{e}") }
  report = rights.check(building, proposal) catch e { fail refused(options.proposal, "{e}") }
  print(render(options, proposal, report))
  report.verdict
}

fn find_space(options: Options, building: Building, proposal_json: [u8]) -> Verdict {
  inquiry = Inquiry.from_json(proposal_json) catch e { fail refused(options.proposal, "{e}") }
  listing = search.find(building, inquiry, options.max_area) catch e {
    fail refused(options.proposal, "{e}")
  }

  if options.json {
    print(listing.to_json())
  } else {
    print(summary.describe_listing(inquiry, options.max_area, listing))
  }

  // The list is best first, so any clear block would be at its top.
  listing.blocks.first()?.verdict else :blocked
}

fn run(options: Options) -> Verdict {
  building_json = read_file(options.building)
  proposal_json = read_file(options.proposal)
  building = Building.from_json(building_json) catch e { fail refused(options.building, "{e}") }
  if options.find {
    find_space(options, building, proposal_json)
  } else {
    check_deal(options, building, proposal_json)
  }
}

fn main() -> u8 {
  options = cli.read<Options>("tenant-rights") catch e { return cli.report(e) }
  verdict = run(options) catch failure {
    return io.report(failure.code, "tenant-rights: {system.unquoted_line(failure.message)}")
  }

  exit_code(verdict)
}
