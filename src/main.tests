// These tests run the real main, and the real Go reader, on a simulated disk.
import server/scenarios { CommandResult, run_command }

const files: List<(Text, Text)> = [
  ("book/a.go", "package book\n//alloc:budget 1\nfunc Submit() \{ rest() }\n"),
  ("book/b.go", "package book\nfunc rest() \{ _ = new(int) }\n"),
  ("book/b_test.go", "not Go"),
  ("book/_draft.go", "not Go"),
  ("book/generate.go", "//go:build ignore\n\npackage main\n"),
  ("book/notes.txt", "not Go"),
  ("one.go", "package one\n//alloc:budget 0\nfunc Cancel() \{}\n"),
  ("empty/notes.txt", ""),
]

fn with_tool(scene: fn()) {
  disk = files.map(((name, text)) => (name[..], text.bytes))
  scenarios.run(main, autostart: false, files: disk, scene)
}

fn refusal(message: Str) -> CommandResult {
  CommandResult { exit_code: 2, stderr: "allocbudget: {message}\n" }
}

test "a package is a folder's Go files, or one file" with scenarios {
  with_tool(() => {
    expect run_command("book") == CommandResult { stdout: "Submit: 1\n" }
    expect run_command("one.go") == CommandResult { stdout: "Cancel: 0\n" }
  })
}

test "a package that can't be analyzed exits with 2" with scenarios {
  with_tool(() => {
    expect run_command("missing") == refusal("missing: no such file or folder")
    expect run_command("empty") == refusal("there are no Go files to build")
    expect run_command("book/a.go") == refusal("book/a.go:3:17: undefined: rest")
    expect run_command("book/b.go") == refusal("no function has an //alloc:budget comment")
  })
}
