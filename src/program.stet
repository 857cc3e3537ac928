// What's known about a Go package once it has been parsed and type-checked.

pub data Place { file: Text, line: Size, column: Size }

pub Place is Ordered

pub fn Place.text(self) -> Text { "{@file}:{@line}:{@column}" }

// A word of a formula. A Go constant arrives as a number, which holds its value in decimal. That
// may be something other than a whole number, such as -1 or "abc".
pub type Token = number(Text) | name(Text) | symbol(Text)

// The formula of a budget or a bound.
pub data Annotation { place: Place, tokens: List<Token> }

pub table SiteKind | description: Str {
  append           | "append may grow a slice"
  make             | "make allocates"
  new              | "new allocates"
}

// A place that may allocate, with the start of its source text.
pub data Site { place: Place, kind: SiteKind, source: Text }

// A function that has a budget.
pub data EntryPoint { name: Text, place: Place, budget: Annotation }

pub data Program { entry_points: List<EntryPoint> }

// The package can't be analyzed. Each problem is a line for the user.
pub data InvalidPackage { problems: List<Text> }
