package reader

import (
	"go/ast"
	"go/token"
	"go/types"
	"strings"
)

// source is a package that has been parsed and type-checked.
type source struct {
	fset     *token.FileSet
	contents map[*token.File][]byte
	files    []*ast.File
	pkg      *types.Package
	info     *types.Info
}

func (src *source) inspect(visit func(ast.Node)) {
	for _, file := range src.files {
		for node := range ast.Preorder(file) {
			visit(node)
		}
	}
}

// place ignores //line directives, so that it names a file that was read.
func (src *source) place(pos token.Pos) Place {
	position := src.fset.PositionFor(pos, false)
	return Place{position.Filename, position.Line, position.Column}
}

func (src *source) lineStart(pos token.Pos) token.Pos {
	return pos - token.Pos(src.place(pos).Column-1)
}

// excerpt returns the start of some source text, on one line.
func (src *source) excerpt(start, end token.Pos) string {
	const maxBytes = 60
	file := src.fset.File(start)
	text := src.contents[file][file.Offset(start):file.Offset(end)]
	shown, _, hasMoreLines := strings.Cut(string(text[:min(len(text), maxBytes)]), "\n")
	if hasMoreLines || len(text) > maxBytes {
		return strings.TrimSpace(strings.ToValidUTF8(shown, "")) + "..."
	}
	return shown
}
