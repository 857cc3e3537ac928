package reader

import (
	"go/constant"
	"go/scanner"
	"go/token"
	"go/types"
)

type TokenKind int

const (
	Number TokenKind = iota
	Name
	Symbol
)

type Token struct {
	Kind TokenKind
	Text string
}

// Formula is that of a budget, a bound or a cost. src/annotation.stet parses its tokens.
type Formula struct {
	Place  Place
	Tokens []Token
}

// formula splits the text that's written at pos into Go's tokens, and replaces each constant with
// its value. Its names mean what they do at scope, which is where a body or a file starts.
func (set *annotationSet) formula(written string, pos, scope token.Pos) Formula {
	formula := Formula{Place: set.place(pos)}
	var words scanner.Scanner
	onError := func(_ token.Position, message string) { set.problemAt(pos, "%s", message) }
	words.Init(token.NewFileSet().AddFile("", -1, len(written)), []byte(written), onError, 0)
	for {
		_, kind, text := words.Scan()
		var next Token
		switch {
		case kind == token.EOF || text == "\n":
			return formula
		case text == "unbounded" || text == "unknown":
			set.problemAt(pos, "a formula can't have the name %s, which the report uses for what it can't count", text)
			return formula
		case kind == token.IDENT:
			next = set.nameOrConstant(text, scope)
		case kind.IsLiteral():
			next = number(constant.MakeFromLiteral(text, kind, 0))
		default:
			next = Token{Symbol, kind.String()}
		}
		formula.Tokens = append(formula.Tokens, next)
	}
}

func (src *source) nameOrConstant(name string, pos token.Pos) Token {
	_, object := src.pkg.Scope().Innermost(pos).LookupParent(name, pos)
	if declared, ok := object.(*types.Const); ok {
		return number(declared.Val())
	}
	return Token{Name, name}
}

func number(value constant.Value) Token {
	if whole := constant.ToInt(value); whole.Kind() == constant.Int {
		return Token{Number, whole.ExactString()}
	}
	return Token{Number, validText(value.String())}
}
