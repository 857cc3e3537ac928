package reader

import (
	"bytes"
	"fmt"
	"go/ast"
	"go/token"
	"regexp"
	"slices"
	"strings"
)

// A comment in prose, such as "alloc: none here", has a space after its colon. But "alloc: budget" is
// matched, so that it's refused and not ignored. lookalikes.go finds the other misspellings.
var annotationPattern = regexp.MustCompile(`(?s)^/[/*]\s*alloc:(\S+|\s+(?:budget|bound|rare)\b)(.*)`)

// annotation is an //alloc: comment.
type annotation struct {
	kind *annotationKind
	pos  token.Pos
	rest string    // What follows its word.
	code token.Pos // What it's next to, as codeNextTo finds it.

	// Whether it starts partway through its comment. Such an annotation never applies. It's refused
	// where it would have, and elsewhere is taken for code that's commented out.
	isBuried bool
}

func (a *annotation) followsCode() bool {
	return a.code.IsValid() && a.code < a.pos
}

// reason returns "" unless an annotation has a reason after a second //, and nothing before that.
func (a *annotation) reason() string {
	if reason, ok := strings.CutPrefix(strings.TrimSpace(a.rest), "//"); ok {
		return strings.TrimSpace(reason)
	}
	return ""
}

// anchor is where an annotation waits to be taken by the code that it describes.
type anchor struct {
	kind *annotationKind
	pos  token.Pos
}

// annotationSet has a package's annotations until they're taken, and what's been wrong with them.
type annotationSet struct {
	*source
	otherComments []token.Pos              // The comments that aren't annotations, in order.
	waiting       map[anchor][]*annotation // At each anchor, all but perhaps the first are buried.
	problems      []string
}

func findAnnotations(src *source) *annotationSet {
	set := &annotationSet{source: src, otherComments: findOtherComments(src), waiting: map[anchor][]*annotation{}}
	for _, file := range src.files {
		for _, group := range file.Comments {
			for _, comment := range group.List {
				set.readComment(comment, group)
			}
		}
	}
	return set
}

func findOtherComments(src *source) (positions []token.Pos) {
	for _, file := range src.files {
		for _, group := range file.Comments {
			for _, comment := range group.List {
				if !annotationPattern.MatchString(comment.Text) {
					positions = append(positions, comment.Pos())
				}
			}
		}
	}
	return positions
}

func (set *annotationSet) hasOtherCommentBetween(start, end token.Pos) bool {
	next, _ := slices.BinarySearch(set.otherComments, start+1)
	return next < len(set.otherComments) && set.otherComments[next] < end
}

func (set *annotationSet) readComment(comment *ast.Comment, group *ast.CommentGroup) {
	pos := comment.Pos()
	switch match := annotationPattern.FindStringSubmatch(comment.Text); {
	case match == nil:
		if kind := set.lookalike(comment.Text); kind != nil {
			set.problemAt(pos, "this looks like a misspelled //alloc:%s", kind.word)
		}
	case strings.HasPrefix(comment.Text, "/*"):
		set.problemAt(pos, "an annotation has to be a // comment")
	case kindNamed(match[1]) == nil:
		set.problemAt(pos, "there's no annotation named alloc:%s", match[1])
	default:
		set.add(&annotation{kind: kindNamed(match[1]), pos: pos, rest: match[2], code: set.codeNextTo(group)})
	}

	for _, buried := range set.buriedIn(comment.Text) {
		buried.pos, buried.code = pos, set.codeNextTo(group)
		set.add(&buried)
	}
}

func (set *annotationSet) add(found *annotation) {
	at := anchor{found.kind, found.kind.anchorOf(set, found)}
	switch {
	case found.isBuried:
		set.waiting[at] = append(set.waiting[at], found)
	case found.kind.needsReason && found.reason() == "":
		set.problemAt(found.pos, "alloc:%s takes only a reason, which has to come after another //", found.kind.word)
	case !at.pos.IsValid():
		set.refuseMisplaced(found)
	case set.peek(at.kind, at.pos) != nil:
		set.problemAt(found.pos, "alloc:%s is given twice", found.kind.word)
	default:
		set.waiting[at] = slices.Insert(set.waiting[at], 0, found)
	}
}

// peek returns the annotation that's waiting at pos and isn't buried, or nil.
func (set *annotationSet) peek(kind *annotationKind, pos token.Pos) *annotation {
	if all := set.waiting[anchor{kind, pos}]; len(all) > 0 && !all[0].isBuried {
		return all[0]
	}
	return nil
}

// take returns the annotation that's waiting at one of positions, or nil. If there's a second, it's
// left waiting, and so is refused later.
func (set *annotationSet) take(kind *annotationKind, positions ...token.Pos) *annotation {
	for _, pos := range positions {
		if found := set.peek(kind, pos); found != nil {
			delete(set.waiting, anchor{kind, pos})
			return found
		}
	}
	for _, pos := range positions {
		if buried := set.waiting[anchor{kind, pos}]; len(buried) > 0 {
			set.refuseBuried(buried[len(buried)-1])
		}
	}
	return nil
}

// takeAll returns every annotation of some kinds, buried or not, in the order of the source.
func (set *annotationSet) takeAll(kinds ...*annotationKind) (taken []*annotation) {
	for at, all := range set.waiting {
		if slices.Contains(kinds, at.kind) {
			taken = append(taken, all...)
			delete(set.waiting, at)
		}
	}
	slices.SortFunc(taken, func(first, second *annotation) int { return int(first.pos - second.pos) })
	return taken
}

// refuseUntaken refuses the annotations that no code has taken.
func (set *annotationSet) refuseUntaken() {
	for _, found := range set.takeAll(annotationKinds...) {
		if !found.isBuried {
			set.refuseMisplaced(found)
		}
	}
}

func (set *annotationSet) refuseMisplaced(found *annotation) {
	set.problemAt(found.pos, "alloc:%s belongs once, %s", found.kind.word, found.kind.belongs)
}

func (set *annotationSet) refuseBuried(found *annotation) {
	set.problemAt(found.pos, "alloc:%s has to be at the start of a // comment", found.kind.word)
}

func (set *annotationSet) problemAt(pos token.Pos, format string, arguments ...any) {
	problem := fmt.Sprintf("%v: %s", set.fset.PositionFor(pos, false), fmt.Sprintf(format, arguments...))
	set.problems = append(set.problems, validText(problem))
}

// codeNextTo returns the last character before a comment that follows code on its line. For comments
// that start a line, it returns the first character after them, unless a blank line comes between.
func (src *source) codeNextTo(group *ast.CommentGroup) token.Pos {
	const blanks = " \t\r"
	file := src.fset.File(group.Pos())
	contents := src.contents[file]

	before := bytes.TrimRight(contents[:file.Offset(group.Pos())], blanks)
	if len(before) > 0 && before[len(before)-1] != '\n' {
		return file.Pos(len(before) - 1)
	}

	// A comment's End is too early if it has carriage returns.
	last := group.List[len(group.List)-1]
	after := contents[file.Offset(last.Pos())+len("//"):]
	if strings.HasPrefix(last.Text, "/*") {
		_, after, _ = bytes.Cut(after, []byte("*/"))
		after = bytes.TrimPrefix(bytes.TrimLeft(after, blanks), []byte("\n"))
	} else {
		_, after, _ = bytes.Cut(after, []byte("\n"))
	}
	after = bytes.TrimLeft(after, blanks)
	if len(after) == 0 || after[0] == '\n' {
		return token.NoPos
	}
	return file.Pos(len(contents) - len(after))
}
