package reader

import (
	"errors"
	"go/build"
	"go/importer"
	"go/token"
	"go/types"
	"io/fs"
	"os"
	"path/filepath"
	"sync"
)

// standardLibrary imports the types of Go's own packages from their source, and refuses all others.
type standardLibrary struct {
	root   string // Go's folder, or "" if it wasn't found.
	source types.Importer
}

// The source importer can only be configured through build.Default.
var defaultContextLock sync.Mutex

func newStandardLibrary(root string) standardLibrary {
	if root == "" {
		root = findGo()
	}
	return standardLibrary{root, importer.ForCompiler(token.NewFileSet(), "source", nil)}
}

// findGo looks beside the folders on the sandbox's PATH, which is where Go's own installer and
// Linux distributions put it.
func findGo() string {
	for _, folder := range filepath.SplitList(os.Getenv("PATH")) {
		for _, nearby := range []string{"../go", "../lib/go", "../lib/golang"} {
			if root := filepath.Join(folder, nearby); hasPackage(root, "runtime") {
				return root
			}
		}
	}
	return ""
}

func hasPackage(root, path string) bool {
	if root == "" || !fs.ValidPath(path) {
		return false
	}
	info, err := os.Stat(filepath.Join(root, "src", path))
	return err == nil && info.IsDir()
}

func (library standardLibrary) Import(path string) (*types.Package, error) {
	switch {
	case path == "unsafe":
		return types.Unsafe, nil
	case !hasPackage(library.root, "runtime"):
		return nil, errors.New("Go's standard library wasn't found, so name Go's folder with --goroot")
	case !hasPackage(library.root, path):
		return nil, errors.New("a self-contained package imports only the standard library")
	}

	defaultContextLock.Lock()
	defer defaultContextLock.Unlock()
	build.Default.GOROOT = library.root
	return library.source.Import(path)
}

// The sandbox can't run cgo. This is a copy, since other calls may be changing build.Default.
var buildContext = func() build.Context {
	build.Default.CgoEnabled = false
	return build.Default
}()
