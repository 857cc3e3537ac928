package reader

import (
	"strings"
	"unicode"
)

// applyCosts gives each unknown call the cost that's stated for its name, if there is one.
func applyCosts(o *outline, annotations *annotationSet) {
	calls := map[string][]*Action{}
	for call := range o.actions(CallUnknown) {
		calls[call.CalleeName] = append(calls[call.CalleeName], call)
	}

	var buried []*annotation
	isStated := map[string]bool{}
	annotations.takeCosts(func(found *annotation) {
		name, formula := cutName(found.rest)
		switch {
		case found.isBuried:
			buried = append(buried, found)
		case name == "":
			annotations.problemAt(found.pos, "alloc:cost needs a callee's name and a formula")
		case isStated[name]:
			annotations.problemAt(found.pos, "the cost of %s is given twice", name)
		case len(calls[name]) == 0:
			annotations.problemAt(found.pos, "no unknown call in the package is named %s", name)
		default:
			isStated[name] = true
			cost := annotations.formula(formula, found.pos, annotations.fset.File(found.pos).Pos(0))
			for _, call := range calls[name] {
				call.Cost = &cost
			}
		}
	})

	for _, found := range buried {
		if name, _ := cutName(found.rest); !isStated[name] && len(calls[name]) > 0 {
			annotations.refuseBuried(found)
		}
	}
}

// cutName splits what follows alloc:cost into a callee's name and a formula.
func cutName(text string) (name, formula string) {
	text = strings.TrimSpace(text)
	if end := strings.IndexFunc(text, unicode.IsSpace); end >= 0 {
		return text[:end], text[end:]
	}
	return text, ""
}
