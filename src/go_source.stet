// Reads a Go package with go/parser and go/types. go_source.go answers the port, by calling the Go
// package in src/reader.
import grants
import ./program { InvalidPackage, Program }

pub data File { name: Text, contents: List<u8> }

pub port Go {
  // If the package imports from the standard library, this looks for Go in the usual places.
  read_package(files: [File]) readonly -> Program fails InvalidPackage

  // The same, for a Go that's installed somewhere else.
  read_package_using(files: [File], go_root: grants.Readable) readonly -> Program
    fails InvalidPackage

  // Whether reading a package skips this file, for its build tags or its name.
  is_skipped(file: File) readonly -> Bool
}
