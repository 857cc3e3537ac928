package reader

import (
	"go/token"
	"maps"
	"slices"
)

// applyWaivers is run once all the sites are known, even those in a line's function literals.
func applyWaivers(o *outline, annotations *annotationSet) {
	sites := map[token.Pos][]*Action{}
	for site := range o.actions(Allocate) {
		line := annotations.lineStart(site.pos)
		sites[line] = append(sites[line], site)
	}
	for _, line := range slices.Sorted(maps.Keys(sites)) {
		if found := annotations.takeWaiver(line, areSeveral(sites[line])); found != nil {
			for _, site := range sites[line] {
				site.Source, site.WaiverReason = sites[line][0].Source, found.reason()
			}
		}
	}
}

// Sites of one kind at one column count as one, and are listed as the first of them.
func areSeveral(sites []*Action) bool {
	return slices.ContainsFunc(sites, func(site *Action) bool {
		return site.pos != sites[0].pos || site.SiteKind != sites[0].SiteKind
	})
}
