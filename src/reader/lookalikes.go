package reader

import (
	"go/types"
	"regexp"
	"strings"
	"unicode"
)

// A budget that's taken for an ordinary comment leaves its function unchecked. So this file finds
// the comments that were probably meant as annotations, for the reader to refuse.

// Any more would match everyday words: "allocate" is four slips from "alloc:rare".
const maxSlips = 2

var (
	longerPrefix = regexp.MustCompile(`(?i)^alloc\pL*:`)
	twoWords     = regexp.MustCompile(`^[\s,.:;]*\pL[\pL\pN'_-]*[,.:;]?\s+[\pL\pN]`)
	dottedName   = regexp.MustCompile(`^[\pL_][\pL\pN_/]*(\.[\pL_][\pL\pN_]*)+$`)
	laterPart    = regexp.MustCompile(`//|\n`)
)

// lookalike returns the kind of annotation that a comment seems to be, or else nil.
func (src *source) lookalike(text string) *annotationKind {
	kind, name, rest := nearestAnnotation(text)
	isOneWord := strings.Contains(name, ":") && !strings.ContainsFunc(name, unicode.IsSpace)
	if isOneWord || !src.isProse(kind, rest) && !onlySoundsLikeWaiver(kind, name, text) {
		return kind
	}
	return nil
}

// Prose such as "alloc: naive" is within two slips of a waiver, but has no reason after it.
func onlySoundsLikeWaiver(kind *annotationKind, name, text string) bool {
	return kind == waiverKind && !strings.Contains(name, kind.word) && strings.Count(text, "//") < 2
}

// buriedIn returns the kind and the rest of each annotation that seems to start partway through a
// comment, after another // or on a later line.
func (src *source) buriedIn(text string) (buried []annotation) {
	for _, part := range laterPart.Split(text[len("//"):], -1)[1:] {
		if kind, name, rest := nearestAnnotation(part); kind != nil && !src.isProse(kind, rest) && !onlySoundsLikeWaiver(kind, name, part) {
			buried = append(buried, annotation{kind: kind, rest: rest, isBuried: true})
		}
	}
	return buried
}

// nearestAnnotation splits a comment into a name that's close to an annotation's, and the rest up to
// any second //. The kind is that annotation's, or nil if the comment starts with no such name.
func nearestAnnotation(text string) (kind *annotationKind, name, rest string) {
	text, _, _ = strings.Cut(strings.TrimSuffix(strings.TrimLeft(text, "/*"), "*/"), "//")
	text = strings.Join(strings.Fields(text), " ")
	text = strings.TrimLeft(text, "*!#@+ ")
	text = longerPrefix.ReplaceAllString(text, "alloc:")
	typed, characters := []rune(text), []rune(strings.ToLower(text))

	fewest := maxSlips + 1
	for _, candidate := range annotationKinds {
		wanted := []rune("alloc:" + candidate.word)
		for end := len(wanted) - maxSlips; end <= min(len(wanted)+maxSlips, len(characters)); end++ {
			if end < len(characters) && unicode.IsLetter(characters[end]) {
				continue
			}
			if count := slips(characters[:end], wanted); count < fewest {
				fewest, kind = count, candidate
				name, rest = string(characters[:end]), string(typed[end:])
			}
		}
	}
	return kind, name, rest
}

// isProse says whether what follows an annotation's name reads as a sentence. A formula never
// starts with two words, and a rare mark or a waiver has none. "Alloc cost is low" has a name and a
// formula, so only that name shows it to be prose.
func (src *source) isProse(kind *annotationKind, rest string) bool {
	switch kind {
	case rareKind, waiverKind:
		return strings.ContainsFunc(rest, unicode.IsLetter)
	case costKind:
		name, formula := cutName(rest)
		return !src.mayBeCallee(name) || twoWords.MatchString(formula)
	}
	return twoWords.MatchString(rest)
}

func (src *source) mayBeCallee(name string) bool {
	if declared := src.pkg.Scope().Lookup(name); declared != nil {
		return mayBe[*types.Signature](declared.Type())
	}
	return dottedName.MatchString(name)
}

// slips returns how many characters have to be added, dropped, changed or swapped with the next one
// to turn typed into wanted.
func slips(typed, wanted []rune) int {
	counts := make([][]int, len(typed)+1) // For each start of typed, and each start of wanted.
	for i := range counts {
		counts[i] = make([]int, len(wanted)+1)
		for j := range counts[i] {
			switch {
			case i == 0 || j == 0:
				counts[i][j] = i + j
			case typed[i-1] == wanted[j-1]:
				counts[i][j] = counts[i-1][j-1]
			default:
				counts[i][j] = 1 + min(counts[i-1][j], counts[i][j-1], counts[i-1][j-1])
				if i > 1 && j > 1 && typed[i-1] == wanted[j-2] && typed[i-2] == wanted[j-1] {
					counts[i][j] = min(counts[i][j], 1+counts[i-2][j-2])
				}
			}
		}
	}
	return counts[len(typed)][len(wanted)]
}
