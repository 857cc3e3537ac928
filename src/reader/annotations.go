package reader

import (
	"bytes"
	"go/ast"
	"go/token"
	"regexp"
	"slices"
	"strings"
)

// A comment in prose, such as "alloc: none here", has a space after its colon. But "alloc: budget" is
// matched, so that it's refused and not ignored. lookalikes.go finds the other misspellings.
var annotationPattern = regexp.MustCompile(`(?s)^/[/*]\s*alloc:(\S+|\s+(?:budget|bound|rare)\b)(.*)`)

// annotation is an //alloc: comment.
type annotation struct {
	kind *annotationKind
	pos  token.Pos
	rest string    // What follows its word.
	code token.Pos // What it's next to, as codeNextTo finds it.

	// Whether it starts partway through its comment. Such an annotation never applies. It's refused
	// where it would have, and elsewhere is taken for code that's commented out.
	isBuried bool
}

func (a *annotation) followsCode() bool {
	return a.code.IsValid() && a.code < a.pos
}

// reason returns "" unless an annotation has a reason after a second //, and nothing before that.
func (a *annotation) reason() string {
	if reason, ok := strings.CutPrefix(strings.TrimSpace(a.rest), "//"); ok {
		return strings.TrimSpace(reason)
	}
	return ""
}

// anchor is where an annotation waits to be taken by the code that it describes.
type anchor struct {
	kind *annotationKind
	pos  token.Pos
}

func (r *reader) findOtherComments() {
	for _, file := range r.files {
		for _, group := range file.Comments {
			for _, comment := range group.List {
				if !annotationPattern.MatchString(comment.Text) {
					r.otherComments = append(r.otherComments, comment.Pos())
				}
			}
		}
	}
}

func (r *reader) hasOtherCommentBetween(start, end token.Pos) bool {
	next, _ := slices.BinarySearch(r.otherComments, start+1)
	return next < len(r.otherComments) && r.otherComments[next] < end
}

func (r *reader) findAnnotations() {
	r.waiting = map[anchor][]*annotation{}
	for _, file := range r.files {
		for _, group := range file.Comments {
			for _, comment := range group.List {
				r.readComment(comment, group)
			}
		}
	}
}

func (r *reader) readComment(comment *ast.Comment, group *ast.CommentGroup) {
	pos := comment.Pos()
	switch match := annotationPattern.FindStringSubmatch(comment.Text); {
	case match == nil:
		if kind := r.lookalike(comment.Text); kind != nil {
			r.problemAt(pos, "this looks like a misspelled //alloc:%s", kind.word)
		}
	case strings.HasPrefix(comment.Text, "/*"):
		r.problemAt(pos, "an annotation has to be a // comment")
	case kindNamed(match[1]) == nil:
		r.problemAt(pos, "there's no annotation named alloc:%s", match[1])
	default:
		r.addAnnotation(&annotation{kind: kindNamed(match[1]), pos: pos, rest: match[2], code: r.codeNextTo(group)})
	}

	for _, buried := range r.buriedIn(comment.Text) {
		buried.pos, buried.code = pos, r.codeNextTo(group)
		r.addAnnotation(&buried)
	}
}

func (r *reader) addAnnotation(found *annotation) {
	at := anchor{found.kind, found.kind.anchorOf(r, found)}
	switch {
	case found.isBuried:
		r.waiting[at] = append(r.waiting[at], found)
	case found.kind.needsReason && found.reason() == "":
		r.problemAt(found.pos, "alloc:%s takes only a reason, which has to come after another //", found.kind.word)
	case !at.pos.IsValid():
		r.refuseMisplaced(found)
	case r.peek(at.kind, at.pos) != nil:
		r.problemAt(found.pos, "alloc:%s is given twice", found.kind.word)
	default:
		r.waiting[at] = slices.Insert(r.waiting[at], 0, found)
	}
}

// peek returns the annotation that's waiting at pos and isn't buried, or nil.
func (r *reader) peek(kind *annotationKind, pos token.Pos) *annotation {
	if all := r.waiting[anchor{kind, pos}]; len(all) > 0 && !all[0].isBuried {
		return all[0]
	}
	return nil
}

// take returns the annotation that's waiting at one of positions, or nil. If there's a second, it's
// left waiting, and so is refused later.
func (r *reader) take(kind *annotationKind, positions ...token.Pos) *annotation {
	for _, pos := range positions {
		if found := r.peek(kind, pos); found != nil {
			delete(r.waiting, anchor{kind, pos})
			return found
		}
	}
	for _, pos := range positions {
		if buried := r.waiting[anchor{kind, pos}]; len(buried) > 0 {
			r.refuseBuried(buried[len(buried)-1])
		}
	}
	return nil
}

// takeAll returns every annotation of some kinds, buried or not, in the order of the source.
func (r *reader) takeAll(kinds ...*annotationKind) (taken []*annotation) {
	for at, all := range r.waiting {
		if slices.Contains(kinds, at.kind) {
			taken = append(taken, all...)
			delete(r.waiting, at)
		}
	}
	slices.SortFunc(taken, func(first, second *annotation) int { return int(first.pos - second.pos) })
	return taken
}

// refuseUntaken refuses the annotations that no code has taken.
func (r *reader) refuseUntaken() {
	for _, found := range r.takeAll(annotationKinds...) {
		if !found.isBuried {
			r.refuseMisplaced(found)
		}
	}
}

func (r *reader) refuseMisplaced(found *annotation) {
	r.problemAt(found.pos, "alloc:%s belongs once, %s", found.kind.word, found.kind.belongs)
}

func (r *reader) refuseBuried(found *annotation) {
	r.problemAt(found.pos, "alloc:%s has to be at the start of a // comment", found.kind.word)
}

// codeNextTo returns the last character before a comment that follows code on its line. For comments
// that start a line, it returns the first character after them, unless a blank line comes between.
func (r *reader) codeNextTo(group *ast.CommentGroup) token.Pos {
	const blanks = " \t\r"
	file := r.fset.File(group.Pos())
	source := r.sources[file]

	before := bytes.TrimRight(source[:file.Offset(group.Pos())], blanks)
	if len(before) > 0 && before[len(before)-1] != '\n' {
		return file.Pos(len(before) - 1)
	}

	// A comment's End is too early if it has carriage returns.
	last := group.List[len(group.List)-1]
	after := source[file.Offset(last.Pos())+len("//"):]
	if strings.HasPrefix(last.Text, "/*") {
		_, after, _ = bytes.Cut(after, []byte("*/"))
		after = bytes.TrimPrefix(bytes.TrimLeft(after, blanks), []byte("\n"))
	} else {
		_, after, _ = bytes.Cut(after, []byte("\n"))
	}
	after = bytes.TrimLeft(after, blanks)
	if len(after) == 0 || after[0] == '\n' {
		return token.NoPos
	}
	return file.Pos(len(source) - len(after))
}
