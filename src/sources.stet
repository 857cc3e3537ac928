// Finds a package's Go files, and those that have a budget but are skipped.
import cli
import io
import printf
import ./go_source { File, Go }

pub data Sources {
  files: List<File> = [],      // The reader leaves out those that aren't built on this machine.
  unchecked: List<Text> = [],  // The names of the skipped files that have a budget, in order.
}

fn is_skipped_name(name: Str) -> Bool {
  name.ends_with("_test.go") or name.starts_with(".") or name.starts_with("_")
}

fn is_folder(path: Path) -> Bool { io.stat(path) is some(io.Stat { kind: :folder, .. }) }

// A name that isn't UTF-8 couldn't be passed to Go.
fn source_file(name: Str, take contents: List<u8>) -> File {
  File { name: printf.replace_control_chars(name), contents }
}

// A skipped file mustn't stop the run, either by failing or by waiting as a pipe does.
fn read_skipped(path: Path) -> List<u8>? {
  {
    if io.stat(path) is some(io.Stat { kind: :file, .. }) { io.read(path) } else { none }
  } catch _ {
    none
  }
}

// This goes by the text alone, since a skipped file needn't parse. As in a file that's read, there
// may be blanks after the //.
fn has_budget(contents: [u8]) -> Bool {
  var rest = contents
  while rest.cut_bytes("alloc:budget") is (before, some(after)) {
    if before.trim_end().ends_with("//") { return true }
    rest = after
  }

  false
}

fn Sources.add(edit self, take file: File) {
  if has_budget(file.contents) and Go.is_skipped(file) { @unchecked.push(file.name) }
  @files.push(file)
}

pub fn read(package: cli.File) -> Sources {
  path = package.path()
  var found = Sources {}
  if not is_folder(path) {
    found.add(source_file(package.text(), io.read(path)))
    return found
  }

  prefix = "{package.text().trim_suffix("/")}/"
  for name in io.list_names(path) {
    if not name.ends_with(".go") { continue }

    shown = (prefix + name).trim_prefix("./")
    if is_skipped_name(name) {
      contents = read_skipped("{path}/{name}") else continue
      if has_budget(contents) { found.unchecked.push(printf.replace_control_chars(shown)) }
    } else if not is_folder("{path}/{name}") {
      found.add(source_file(shown, io.read("{path}/{name}")))
    }
  }

  found
}
