import ./go_source { File, Go }
import ./program { Program }

// Reads a package of one file, a.go, whose first line is the first line of `source`.
pub fn read_source(source: Str) -> Program {
  Go.read_package([File { name: "a.go", contents: concat(["package a; ", source, "\n"]) }])
}

// Returns what's wrong with a package, which is nothing if it can be read.
pub fn problems_in(source: Str) -> List<Text> {
  _ = read_source(source) catch e { return e.problems }
  []
}
