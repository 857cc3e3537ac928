// Reads a Go package with go/parser and go/types. go_source.go answers the port, by calling the Go
// package in src/reader.
import ./program { InvalidPackage, Program }

pub data File { name: Text, contents: List<u8> }

pub port Go {
  read_package(files: [File]) readonly -> Program fails InvalidPackage
}
