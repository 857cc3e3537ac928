// allocbudget PACKAGE
//
// Reads a Go package, and reports on each entry point. It exits with 0 if all are within budget, 1
// if one isn't, and 2 if the package can't be analyzed or the report can't be written.
import cli
import grants
import io
import printf
import ./go_source { File, Go }
import ./program { InvalidPackage, Program }
import ./report
import ./verdict

// Counts where each function with an //alloc:budget comment may allocate, and compares the count
// with that budget.
data Options {
  package: cli.File,  // a Go package's folder, or its only file
  goroot: cli.File?,  // Go's own folder, if it isn't in the usual place
}

Options is cli.Cli { package as "PACKAGE" }

fn is_source_name(name: Str) -> Bool {
  name.ends_with(".go")
    and not (name.ends_with("_test.go") or name.starts_with(".") or name.starts_with("_"))
}

fn is_folder(path: Path) -> Bool { io.stat(path) is some(io.Stat { kind: :folder, .. }) }

// A name that isn't UTF-8 couldn't be passed to Go.
fn source_file(name: Str, take contents: List<u8>) -> File {
  File { name: printf.replace_control_chars(name), contents }
}

fn read_files(package: cli.File) -> List<File> {
  path = package.path()
  if not is_folder(path) { return [source_file(package.text(), io.read(path))] }

  prefix = "{package.text().trim_suffix("/")}/"
  var files = List<File>()
  for name in io.list_names(path) {
    if not is_source_name(name) or is_folder("{path}/{name}") { continue }
    files.push(source_file((prefix + name).trim_prefix("./"), io.read("{path}/{name}")))
  }

  files
}

// Prints the report, and returns the exit code.
fn check(program: Program) -> u8 {
  claim if succeeds and result == 0 {
    every entry in program.entry_points { verdict.keeps_budget(entry, program.blocks) }
  }

  findings = verdict.assess(program)
  io.write_stdout(report.text(findings))
  if findings.all(finding => finding.passes()) { 0 } else { 1 }
}

fn read_program(options: Options) -> Program {
  files = read_files(options.package)
  if options.goroot is some(folder) {
    Go.read_package_using(files, grants.readable(folder.path()))
  } else {
    Go.read_package(files)
  }
}

fn main() -> u8 {
  // Apart from asking for help, the only way to exit with 0 is for the package to pass.
  claim if result == 0 {
    read_program never called or any read_program(_) returned program { check(program) returned 0 }
  }

  options = cli.read<Options>("allocbudget") catch e { return cli.report(e) }
  check(read_program(options)) catch e {
    match e {
      io.Error(error) => io.print_error("allocbudget: {error.unquoted()}")
      InvalidPackage(invalid) => for problem in invalid.problems {
        io.print_error("allocbudget: {problem}")
      }
    }

    2
  }
}
