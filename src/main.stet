// allocbudget PACKAGE
//
// Reads a Go package, and reports on each entry point. It exits with 0 if all are within budget, 1
// if one isn't, and 2 if the package can't be analyzed or the report can't be written.
import cli
import grants
import io
import ./go_source { File, Go }
import ./program { InvalidPackage, Program }
import ./report
import ./sources
import ./verdict

// Counts where each function with an //alloc:budget comment may allocate, and compares the count
// with that budget.
data Options {
  package: cli.File,  // a Go package's folder, or its only file
  goroot: cli.File?,  // Go's own folder, if it isn't in the usual place
}

Options is cli.Cli { package as "PACKAGE" }

// Prints the report, and returns the exit code.
fn check(program: Program, unchecked: [Text]) -> u8 {
  claim if succeeds and result == 0 {
    every entry in program.entry_points { verdict.keeps_budget(entry, program.blocks) }
  }

  findings = verdict.assess(program)
  io.write_stdout(report.text(findings, unchecked))
  if findings.all(finding => finding.passes()) { 0 } else { 1 }
}

fn read_program(files: [File], goroot: cli.File?) -> Program {
  if goroot is some(folder) {
    Go.read_package_using(files, grants.readable(folder.path()))
  } else {
    Go.read_package(files)
  }
}

fn refuse(problems: [Text]) -> u8 {
  for problem in problems { io.print_error("allocbudget: {problem}") }
  2
}

fn main() -> u8 {
  // Apart from asking for help, the only way to exit with 0 is for the package to pass.
  claim if result == 0 {
    sources.read never called
      or any read_program(_, _) returned program { check(program, _) returned 0 }
  }

  options = cli.read<Options>("allocbudget") catch e { return cli.report(e) }
  found = sources.read(options.package) catch e { return refuse(["{e.unquoted()}"]) }
  check(read_program(found.files, options.goroot), found.unchecked) catch e {
    match e {
      io.Error(error) => refuse(["{error.unquoted()}"])
      InvalidPackage(invalid) => refuse(invalid.problems + found.unchecked.map(report.skipped_line))
    }
  }
}
