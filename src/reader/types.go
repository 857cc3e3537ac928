package reader

import (
	"go/types"
	"slices"
)

// shapes returns the underlying types that a value of type t can have. There's just one, unless t
// is a type parameter. It returns none if the parameter's constraint doesn't list any.
func shapes(t types.Type) []types.Type {
	if isTypeParameter(t) {
		listed, _ := listedShapes(t.Underlying())
		return listed
	}
	return []types.Type{t.Underlying()}
}

func listedShapes(constraint types.Type) (listed []types.Type, isLimited bool) {
	switch constraint := constraint.Underlying().(type) {
	case *types.Union:
		for term := range constraint.Terms() {
			more, isTermLimited := listedShapes(term.Type())
			if !isTermLimited {
				return nil, false
			}
			listed = append(listed, more...)
		}
		return listed, true
	case *types.Interface:
		for embedded := range constraint.EmbeddedTypes() {
			allowed, isPartLimited := listedShapes(embedded)
			if isPartLimited && isLimited {
				listed = slices.DeleteFunc(listed, func(t types.Type) bool { return !containsType(allowed, t) })
			} else if isPartLimited {
				listed, isLimited = allowed, true
			}
		}
		return listed, isLimited
	default:
		return []types.Type{constraint}, true
	}
}

func containsType(list []types.Type, wanted types.Type) bool {
	return slices.ContainsFunc(list, func(t types.Type) bool { return types.Identical(t, wanted) })
}

func isTypeParameter(t types.Type) bool {
	_, ok := types.Unalias(t).(*types.TypeParam)
	return ok
}

// shapeAs returns the first of t's shapes that is a T.
func shapeAs[T types.Type](t types.Type) (shape T, ok bool) {
	for _, candidate := range shapes(t) {
		if shape, ok = candidate.(T); ok {
			break
		}
	}
	return shape, ok
}

func mayBe[T types.Type](t types.Type) bool {
	_, ok := shapeAs[T](t)
	return ok
}

func mayBeBasic(t types.Type, kind types.BasicInfo) bool {
	return slices.ContainsFunc(shapes(t), func(shape types.Type) bool {
		basic, ok := shape.(*types.Basic)
		return ok && basic.Info()&kind != 0
	})
}

func mayBeString(t types.Type) bool {
	return mayBeBasic(t, types.IsString)
}
