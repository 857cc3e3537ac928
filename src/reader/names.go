package reader

import "go/types"

// owners has the top-level type that declares each field, and each method of an interface.
type owners map[types.Object]types.Object

// calleeName returns the name that a cost can be stated for, such as hook, Book.Alert or
// sync/atomic.Pointer.Load. It's "" unless the callee is top-level, or a member of a type that is.
func (r *reader) calleeName(callee types.Object) string {
	if callee == nil {
		return ""
	}
	name := callee.Name()
	if scopeOf(callee).Lookup(name) != callee {
		owner := r.ownerOf(callee)
		if owner == nil {
			return ""
		}
		name = owner.Name() + "." + name
	}
	if pkg := callee.Pkg(); pkg != nil && pkg != r.pkg {
		return pkg.Path() + "." + name
	}
	return name
}

// scopeOf returns the top level of an object's package. The method of an error is in no package.
func scopeOf(object types.Object) *types.Scope {
	if object.Pkg() == nil {
		return types.Universe
	}
	return object.Pkg().Scope()
}

// ownerOf returns the top-level type that declares a method or a field, or else nil.
func (r *reader) ownerOf(member types.Object) types.Object {
	switch found := member.(type) {
	case *types.Var:
		member = found.Origin()
	case *types.Func:
		if !types.IsInterface(found.Signature().Recv().Type()) {
			return receiverType(found).Obj()
		}
		member = found.Origin()
	}

	scope := scopeOf(member)
	if r.owners[scope] == nil {
		r.owners[scope] = findOwners(scope)
	}
	return r.owners[scope][member]
}

// go/types doesn't say which type declares a field, and after `type B A` or an embedding, several
// have the same members. The one that declares a member is the last to start before it.
func findOwners(scope *types.Scope) owners {
	found := owners{}
	for _, name := range scope.Names() {
		candidate, isType := scope.Lookup(name).(*types.TypeName)
		if !isType {
			continue
		}
		for _, member := range membersOf(candidate.Type()) {
			known := found[member]
			if candidate.Pos() <= member.Pos() && (known == nil || known.Pos() < candidate.Pos()) {
				found[member] = candidate
			}
		}
	}
	return found
}

// membersOf returns a struct's fields, or an interface's methods.
func membersOf(t types.Type) (members []types.Object) {
	switch shape := t.Underlying().(type) {
	case *types.Struct:
		for field := range shape.Fields() {
			members = append(members, field)
		}
	case *types.Interface:
		for method := range shape.Methods() {
			members = append(members, method)
		}
	}
	return members
}
