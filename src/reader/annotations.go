package reader

import (
	"bytes"
	"go/ast"
	"go/token"
	"maps"
	"regexp"
	"slices"
	"strings"
)

const (
	budgetWord = "budget"
	boundWord  = "bound"
	rareWord   = "rare"
	costWord   = "cost"
	waiveWord  = "waive"
)

// placements says where each kind of annotation belongs.
var placements = map[string]string{
	budgetWord: "directly above a function that has a body",
	boundWord:  "directly above a for loop or after its {",
	rareWord:   "directly above an if or a case, or after the { or : that opens a branch",
	costWord:   "on a line of its own, outside any function",
	waiveWord:  "at the end of a line that has exactly one site, or directly above it",
}

// A comment in prose, such as "alloc: none here", has a space after its colon. But "alloc: budget" is
// matched, so that it's refused and not ignored. lookalikes.go finds the other misspellings.
var annotationPattern = regexp.MustCompile(`(?s)^/[/*]\s*alloc:(\S+|\s+(?:budget|bound|rare)\b)(.*)`)

// annotation is an //alloc: comment that hasn't yet been matched with what it describes.
type annotation struct {
	pos        token.Pos
	word, rest string
	code       token.Pos // What it's next to, as anchorOf finds it.
}

func (c *annotation) followsCode() bool {
	return c.code.IsValid() && c.code < c.pos
}

// anchor is the code that an annotation is next to.
type anchor struct {
	word string
	pos  token.Pos
}

func (r *reader) findOtherComments() {
	for _, file := range r.files {
		for _, group := range file.Comments {
			for _, line := range group.List {
				if !annotationPattern.MatchString(line.Text) {
					r.otherComments = append(r.otherComments, line.Pos())
				}
			}
		}
	}
}

func (r *reader) hasOtherCommentBetween(start, end token.Pos) bool {
	next, _ := slices.BinarySearch(r.otherComments, start+1)
	return next < len(r.otherComments) && r.otherComments[next] < end
}

func (r *reader) findAnnotations() {
	r.annotations, r.buried = map[anchor]*annotation{}, map[anchor]*annotation{}
	for _, file := range r.files {
		for _, group := range file.Comments {
			for _, line := range group.List {
				if match := annotationPattern.FindStringSubmatch(line.Text); match != nil {
					r.addAnnotation(&annotation{line.Pos(), match[1], match[2], r.anchorOf(group)}, line)
				} else if word := r.lookalike(line.Text); word != "" {
					r.problemAt(line.Pos(), "this looks like a misspelled //alloc:%s", word)
				}
				for _, found := range r.buriedIn(line.Text) {
					found.pos, found.code = line.Pos(), r.anchorOf(group)
					r.addBuried(&found)
				}
			}
		}
	}
}

func (r *reader) addAnnotation(found *annotation, line *ast.Comment) {
	key := r.anchorFor(found)
	switch {
	case strings.HasPrefix(line.Text, "/*"):
		r.problemAt(found.pos, "an annotation has to be a // comment")
	case placements[found.word] == "":
		r.problemAt(found.pos, "there's no annotation named alloc:%s", found.word)
	case found.word == costWord:
		r.costs = append(r.costs, found)
	case found.word == waiveWord && waiverReason(found) == "":
		r.problemAt(found.pos, "alloc:waive takes only a reason, which has to come after another //")
	case !key.pos.IsValid():
		r.refuseMisplaced(found)
	case r.annotations[key] != nil:
		r.problemAt(found.pos, "alloc:%s is given twice", found.word)
	default:
		r.annotations[key] = found
	}
}

func (r *reader) addBuried(found *annotation) {
	if found.word == costWord {
		r.buriedCosts = append(r.buriedCosts, found)
	} else {
		r.buried[r.anchorFor(found)] = found
	}
}

// A waiver is for the whole line of the code that it's next to.
func (r *reader) anchorFor(found *annotation) anchor {
	switch {
	case !found.code.IsValid() || found.word != budgetWord && r.isPartedFromCode(found):
		return anchor{found.word, token.NoPos}
	case found.word == waiveWord:
		return anchor{found.word, r.lineStart(found.code)}
	}
	return anchor{found.word, found.code}
}

// A comment in between may be the code that the annotation was written for.
func (r *reader) isPartedFromCode(found *annotation) bool {
	if found.followsCode() {
		return found.code < r.lineStart(found.pos)
	}
	return r.hasOtherCommentBetween(found.pos, found.code)
}

// anchorOf returns the last character before a comment that follows code on its line. For comments
// that start a line, it returns the first character after them, unless a blank line comes between.
func (r *reader) anchorOf(group *ast.CommentGroup) token.Pos {
	const blanks = " \t\r"
	file := r.fset.File(group.Pos())
	source := r.sources[file]

	before := bytes.TrimRight(source[:file.Offset(group.Pos())], blanks)
	if len(before) > 0 && before[len(before)-1] != '\n' {
		return file.Pos(len(before) - 1)
	}

	// A comment's End is too early if it has carriage returns.
	last := group.List[len(group.List)-1]
	after := source[file.Offset(last.Pos())+len("//"):]
	if strings.HasPrefix(last.Text, "/*") {
		_, after, _ = bytes.Cut(after, []byte("*/"))
		after = bytes.TrimPrefix(bytes.TrimLeft(after, blanks), []byte("\n"))
	} else {
		_, after, _ = bytes.Cut(after, []byte("\n"))
	}
	after = bytes.TrimLeft(after, blanks)
	if len(after) == 0 || after[0] == '\n' {
		return token.NoPos
	}
	return file.Pos(len(source) - len(after))
}

// takeAnnotation returns the annotation that's next to one of positions, or nil. If there's a
// second, it's left unused, and so is refused later.
func (r *reader) takeAnnotation(word string, positions ...token.Pos) *annotation {
	for _, pos := range positions {
		if found := r.annotations[anchor{word, pos}]; found != nil {
			delete(r.annotations, anchor{word, pos})
			return found
		}
	}
	for _, pos := range positions {
		if found := r.buried[anchor{word, pos}]; found != nil {
			r.refuseBuried(found)
		}
	}
	return nil
}

// No brace ends a case, so only its indentation says which of two cases a comment belongs to.
func (r *reader) refuseIndentedRare(clause ast.Stmt) {
	found := r.annotations[anchor{rareWord, clause.Pos()}]
	if found != nil && r.indentation(found.pos) > r.indentation(clause.Pos()) {
		r.problemAt(found.pos, "alloc:rare is indented as part of the case before, so put it after its case's :")
	}
}

func (r *reader) indentation(pos token.Pos) int {
	file := r.fset.File(pos)
	line := r.sources[file][file.Offset(pos)-(r.place(pos).Column-1):]
	return len(line) - len(bytes.TrimLeft(line, " \t"))
}

func (r *reader) refuseUnusedAnnotations() {
	byPosition := func(a, b *annotation) int { return int(a.pos - b.pos) }
	for _, unused := range slices.SortedFunc(maps.Values(r.annotations), byPosition) {
		r.refuseMisplaced(unused)
	}
}

func (r *reader) refuseMisplaced(found *annotation) {
	r.problemAt(found.pos, "alloc:%s belongs once, %s", found.word, placements[found.word])
}

func (r *reader) refuseBuried(found *annotation) {
	r.problemAt(found.pos, "alloc:%s has to be at the start of a // comment", found.word)
}
