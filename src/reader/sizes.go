package reader

import (
	"go/types"
	"runtime"
)

// These limits are the Go compiler's.
const (
	maxCapturedByValue = 128
	maxWrappedOnStack  = 1 << 10
	maxOnStack         = 128 << 10
)

// No limit is higher than maxOnStack, so every size above it is taken to be this one.
const hugeSize = maxOnStack + 1

var sizes = types.SizesFor("gc", runtime.GOARCH)

// argumentSizes says how large each type parameter's value can be.
type argumentSizes map[*types.TypeParam]int64

// One type argument may hold another parameter, so this goes round until nothing grows.
func findArgumentSizes(src *source) argumentSizes {
	arguments := src.typeArguments()
	known := argumentSizes{}
	for hasGrown := true; hasGrown; {
		hasGrown = false
		for parameter, possible := range arguments {
			for _, argument := range possible {
				if size := known.largestSize(argument); size > known[parameter] {
					known[parameter], hasGrown = size, true
				}
			}
		}
	}
	return known
}

// typeArguments returns the types that the package gives each type parameter, and those that its
// constraint lists.
func (src *source) typeArguments() map[*types.TypeParam][]types.Type {
	arguments := map[*types.TypeParam][]types.Type{}
	for name, instance := range src.info.Instances {
		generic := src.info.Uses[name].Type().(interface{ TypeParams() *types.TypeParamList })
		for i := range instance.TypeArgs.Len() {
			parameter := generic.TypeParams().At(i)
			arguments[parameter] = append(arguments[parameter], instance.TypeArgs.At(i))
		}
	}

	for _, object := range src.info.Defs {
		switch object := object.(type) {
		case *types.TypeName:
			if parameter, ok := object.Type().(*types.TypeParam); ok {
				arguments[parameter] = append(arguments[parameter], shapes(parameter)...)
			}
		case *types.Func:
			// A method has its own name for each of its type's parameters.
			for parameter := range object.Signature().RecvTypeParams().TypeParams() {
				original := receiverType(object).TypeParams().At(parameter.Index())
				arguments[parameter] = append(arguments[parameter], original)
			}
		}
	}
	return arguments
}

func receiverType(method *types.Func) *types.Named {
	t := types.Unalias(method.Signature().Recv().Type())
	if pointer, ok := t.(*types.Pointer); ok {
		t = types.Unalias(pointer.Elem())
	}
	return t.(*types.Named)
}

// largestSize returns the most bytes that a value of type t can take, up to hugeSize.
func (known argumentSizes) largestSize(t types.Type) (size int64) {
	if basic, ok := t.(*types.Basic); ok && basic.Info()&types.IsUntyped != 0 {
		return 0 // Such as nil, which go/types gives no size.
	}
	if !dependsOnParameter(t) {
		if size = sizes.Sizeof(t); size < 0 {
			return hugeSize // It overflowed.
		}
		return min(size, hugeSize)
	}

	switch shape := t.Underlying().(type) {
	case *types.Array:
		size = min(shape.Len(), hugeSize) * known.largestSize(shape.Elem())
	case *types.Struct:
		const word = 8 // Padding may fill each field out to a whole word, even an empty one.
		for field := range shape.Fields() {
			size += (max(known.largestSize(field.Type()), 1) + word - 1) / word * word
		}
	default:
		size = known[types.Unalias(t).(*types.TypeParam)]
	}
	return min(size, hugeSize)
}

// dependsOnParameter says whether a value of type t has a type parameter's value inside it.
func dependsOnParameter(t types.Type) bool {
	switch shape := t.Underlying().(type) {
	case *types.Array:
		return dependsOnParameter(shape.Elem())
	case *types.Struct:
		for field := range shape.Fields() {
			if dependsOnParameter(field.Type()) {
				return true
			}
		}
	}
	return isTypeParameter(t)
}
