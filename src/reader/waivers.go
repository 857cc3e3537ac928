package reader

import (
	"go/token"
	"maps"
	"slices"
	"strings"
)

// applyWaivers is run once all the sites are known, even those in a line's function literals.
func (r *reader) applyWaivers() {
	sites := map[token.Pos][]*Action{}
	for site := range r.actions(Allocate) {
		line := r.lineStart(site.pos)
		sites[line] = append(sites[line], site)
	}
	for _, line := range slices.Sorted(maps.Keys(sites)) {
		if found := r.takeAnnotation(waiveWord, line); found != nil {
			r.waive(found, sites[line])
		}
	}
}

// waive is given all of a line's sites. Those of one kind at one column are taken for the first.
func (r *reader) waive(found *annotation, sites []*Action) {
	first := sites[0]
	isOther := func(site *Action) bool { return site.Place != first.Place || site.Reason != first.Reason }
	if slices.ContainsFunc(sites, isOther) {
		r.problemAt(found.pos, "alloc:waive is for exactly one site, but its line has more")
		return
	}
	for _, site := range sites {
		site.Source, site.Waiver = first.Source, waiverReason(found)
	}
}

// waiverReason returns "" unless a waiver has a reason after a second //, and nothing before that.
func waiverReason(found *annotation) string {
	if reason, ok := strings.CutPrefix(strings.TrimSpace(found.rest), "//"); ok {
		return strings.TrimSpace(reason)
	}
	return ""
}
