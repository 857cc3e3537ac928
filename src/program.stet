// What's known about a Go package once it has been parsed and type-checked.

pub data Place { file: Text, line: Size, column: Size }

pub Place is Ordered

pub fn Place.text(self) -> Text { "{@file}:{@line}:{@column}" }

// A word of a formula. A Go constant arrives as a number, which holds its value in decimal. That
// may be something other than a whole number, such as -1 or "abc".
pub type Token = number(Text) | name(Text) | symbol(Text)

// The formula of a budget, a bound or a cost.
pub data Annotation { place: Place, tokens: List<Token> }

pub table SiteKind   | description: Str {
  append             | "append may grow a slice"
  make               | "make allocates"
  new                | "new allocates"
  literal            | "a literal may be put on the heap"
  map_store          | "storing a key may grow a map"
  concatenation      | "strings are joined"
  string_conversion  | "a conversion copies a string"
  boxing             | "a value is wrapped in an interface"
  closure            | "a closure holds what it captures"
  method_value       | "a method value holds its receiver"
  captured_variable  | "a captured variable may be moved to the heap"
  addressed_variable | "a variable whose address is taken may be moved to the heap"
  large_variable     | "a variable is too large for the stack"
  variadic           | "variadic arguments are put in a slice"
  goroutine          | "a goroutine is started"
  repeated_defer     | "a defer in a loop is put on the heap"
  stated_cost        | "a call with a stated cost"
}

// A place that may allocate, with the start of its source text.
pub data Site { place: Place, kind: SiteKind, source: Text }

// A site that counts for nothing, on the engineer's word.
pub data Waiver { site: Site, reason: Text }

pub table Callee   | description: Str {
  function_value   | "a call of a function value"
  interface_method | "a call through an interface"
  imported         | "a call into another package"
  no_body          | "a call of a function that has no Go body"
  iterator         | "a range over a function"
}

// A callee has a name if it's top-level, or is a method or a field of a type that is.
pub data UnknownCall { place: Place, callee: Callee, source: Text, name: Text? }

// An unknown call that counts as `cost` sites, on the engineer's word.
pub data StatedCall { call: UnknownCall, cost: Annotation }

// How it's shown among sites.
pub fn StatedCall.site(self) -> Site {
  Site { place: @call.place, kind: :stated_cost, source: @call.source }
}

pub data Loop { place: Place, bound: Annotation? }

// A position in a program's list of blocks.
pub type BlockId = Size

// An action that names a block runs from there until a block has nothing next, and then comes back.
pub type Action =
  | allocate(site: Site)
  | waived(waiver: Waiver)
  | call(place: Place, body: BlockId)
  | call_unknown(call: UnknownCall)
  | call_stated(stated: StatedCall)
  | evaluate(condition: BlockId)  // A loop's condition, which is needed in two places.
  | repeat(header: Loop, body: BlockId)
  | rare(body: BlockId)
  | jump_back(place: Place)  // Marks a goto, so that a loop that it makes can be reported.

// A block does all of its actions, and then goes on to any one of the blocks in `next`.
pub data Block { actions: List<Action> = [], next: List<BlockId> = [] }

// The branches that a run may take. An ordinary order takes no rare one.
pub type Branches = usual | with_rare

// A function that has a budget.
pub data EntryPoint { name: Text, place: Place, budget: Annotation, body: BlockId }

pub data Program { blocks: List<Block>, entry_points: List<EntryPoint> }

// The package can't be analyzed. Each problem is a line for the user.
pub data InvalidPackage { problems: List<Text> }
