package reader

import (
	"bytes"
	"errors"
	"go/ast"
	"go/parser"
	"go/scanner"
	"go/token"
	"go/types"
	"io"
	"path"
)

// IsBuilt says whether `go build` would use a file on this machine.
func IsBuilt(file File) (bool, error) {
	context := buildContext
	context.OpenFile = func(string) (io.ReadCloser, error) {
		return io.NopCloser(bytes.NewReader(file.Contents)), nil
	}
	return context.MatchFile(path.Split(file.Name))
}

// load parses and type-checks the files that are built, or else says what's wrong with them.
func load(files []File, goRoot string) (src *source, problems []string) {
	src = &source{fset: token.NewFileSet(), contents: map[*token.File][]byte{}}
	refuse := func(err error) { problems = append(problems, validText(err.Error())) }
	for _, file := range files {
		if isBuilt, err := IsBuilt(file); err != nil {
			refuse(err)
		} else if isBuilt {
			src.parse(file, refuse)
		}
	}
	if len(problems) > 0 {
		return nil, problems
	}
	if len(src.files) == 0 {
		return nil, []string{"there are no Go files to build"}
	}

	src.checkTypes(goRoot, refuse)
	return src, problems
}

func (src *source) parse(file File, refuse func(error)) {
	const mode = parser.ParseComments | parser.SkipObjectResolution
	parsed, err := parser.ParseFile(src.fset, file.Name, file.Contents, mode)
	var syntaxErrors scanner.ErrorList
	switch {
	case errors.As(err, &syntaxErrors):
		for _, syntaxError := range syntaxErrors {
			refuse(syntaxError)
		}
	case err != nil:
		refuse(err)
	default:
		src.files = append(src.files, parsed)
		src.contents[src.fset.File(parsed.Package)] = file.Contents
	}
}

func (src *source) checkTypes(goRoot string, refuse func(error)) {
	src.info = &types.Info{
		Types:      map[ast.Expr]types.TypeAndValue{},
		Defs:       map[*ast.Ident]types.Object{},
		Uses:       map[*ast.Ident]types.Object{},
		Implicits:  map[ast.Node]types.Object{},
		Instances:  map[*ast.Ident]types.Instance{},
		Selections: map[*ast.SelectorExpr]*types.Selection{},
	}
	config := types.Config{
		Importer: newStandardLibrary(goRoot),
		Sizes:    sizes,
		Error:    refuse,
	}
	// Every error has been passed to config.Error.
	src.pkg, _ = config.Check(src.files[0].Name.Name, src.fset, src.files, src.info)
}
