package reader

import (
	"bytes"
	"errors"
	"go/ast"
	"go/parser"
	"go/scanner"
	"go/types"
	"io"
	"path"
)

// IsBuilt says whether `go build` would use a file on this machine.
func IsBuilt(file File) (bool, error) {
	context := buildContext
	context.OpenFile = func(string) (io.ReadCloser, error) {
		return io.NopCloser(bytes.NewReader(file.Contents)), nil
	}
	return context.MatchFile(path.Split(file.Name))
}

func (r *reader) parse(files []File) {
	for _, file := range files {
		isBuilt, err := IsBuilt(file)
		if err != nil {
			r.problem(err.Error())
		} else if isBuilt {
			r.parseFile(file)
		}
	}
	if len(r.files) == 0 && len(r.problems) == 0 {
		r.problem("there are no Go files to build")
	}
}

func (r *reader) parseFile(file File) {
	const mode = parser.ParseComments | parser.SkipObjectResolution
	parsed, err := parser.ParseFile(r.fset, file.Name, file.Contents, mode)
	var syntaxErrors scanner.ErrorList
	switch {
	case errors.As(err, &syntaxErrors):
		for _, syntaxError := range syntaxErrors {
			r.problem(syntaxError.Error())
		}
	case err != nil:
		r.problem(err.Error())
	default:
		r.files = append(r.files, parsed)
		r.sources[r.fset.File(parsed.Package)] = file.Contents
	}
}

func (r *reader) checkTypes(goRoot string) {
	r.info = &types.Info{
		Types:      map[ast.Expr]types.TypeAndValue{},
		Defs:       map[*ast.Ident]types.Object{},
		Uses:       map[*ast.Ident]types.Object{},
		Implicits:  map[ast.Node]types.Object{},
		Instances:  map[*ast.Ident]types.Instance{},
		Selections: map[*ast.SelectorExpr]*types.Selection{},
	}
	config := types.Config{
		Importer: newStandardLibrary(goRoot),
		Sizes:    sizes,
		Error:    func(err error) { r.problem(err.Error()) },
	}
	// Every error has been passed to config.Error.
	r.pkg, _ = config.Check(r.files[0].Name.Name, r.fset, r.files, r.info)
}
