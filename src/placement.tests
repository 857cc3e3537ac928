// What an annotation applies to, and what its names mean there.
import ./helpers { count_of, read_source }

test "an annotation applies to the next line's code, even if a comment starts that line" {
  source = "\n//alloc:budget 0\n/* hot */ func F() \{}\nfunc G() \{}"
  expect read_source(source).entry_points.map(entry => copy entry.name) == ["F"]
  expect count_of(`//alloc:rare;; /* halted */ if a { $ };; if b { $; $ }`) == "2"
}
