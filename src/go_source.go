// The Go side of go_source.stet. stet adds its types and a main function to this package, where
// the reader can't import them, so this file converts between the two.
package main

import (
	"allocbudget/src/reader"
	"time"
)

// Go 1.26's garbage collector can miss a thread that leaves Go just as it stops the world, as one
// does at the end of each call. The next call then waits until the runtime's monitor wakes up and
// notices, which it does after a minute, or when a timer is due. So this keeps a timer pending.
func init() {
	go func() {
		for range time.Tick(100 * time.Millisecond) {
		}
	}()
}

func ReadPackage(files []File) (Program, error) {
	return ReadPackageUsing(files, "")
}

func ReadPackageUsing(files []File, goRoot string) (Program, error) {
	program, problems := reader.Read(convertAll(files, func(file File) reader.File {
		return reader.File(file)
	}), goRoot)
	if len(problems) > 0 {
		return Program{}, InvalidPackage{Problems: problems}
	}
	return Program{
		Blocks:      convertAll(program.Blocks, convertBlock),
		EntryPoints: convertAll(program.EntryPoints, convertEntryPoint),
	}, nil
}

func IsSkipped(file File) bool {
	isBuilt, err := reader.IsBuilt(reader.File(file))
	return !isBuilt && err == nil // A file whose tags are malformed is refused, and not skipped.
}

func convertAll[From, To any](items []From, convert func(From) To) []To {
	converted := make([]To, len(items))
	for i, item := range items {
		converted[i] = convert(item)
	}
	return converted
}

func convertBlock(block reader.Block) Block {
	return Block{Actions: convertAll(block.Actions, convertAction), Next: block.Next}
}

func convertAction(action reader.Action) Action {
	place := Place(action.Place)
	switch action.Kind {
	case reader.Allocate:
		site := Site{Place: place, Kind: SiteKind(action.SiteKind), Source: action.Source}
		if action.WaiverReason != "" {
			return ActionWaived{Waiver{Site: site, Reason: action.WaiverReason}}
		}
		return ActionAllocate{site}
	case reader.Call:
		return ActionCall{Place: place, Body: action.Body}
	case reader.CallUnknown:
		call := UnknownCall{Place: place, Callee: Callee(action.CalleeKind), Source: action.Source}
		if action.CalleeName != "" {
			call.Name = &action.CalleeName
		}
		if action.Cost != nil {
			return ActionCallStated{StatedCall{Call: call, Cost: convertFormula(*action.Cost)}}
		}
		return ActionCallUnknown{call}
	case reader.Evaluate:
		return ActionEvaluate{action.Body}
	case reader.Repeat:
		header := Loop{Place: place}
		if action.Bound != nil {
			bound := convertFormula(*action.Bound)
			header.Bound = &bound
		}
		return ActionRepeat{Header: header, Body: action.Body}
	case reader.Rare:
		return ActionRare{action.Body}
	case reader.JumpBack:
		return ActionJumpBack{place}
	}
	panic("the reader made an action of no known kind")
}

func convertEntryPoint(entry reader.EntryPoint) EntryPoint {
	return EntryPoint{
		Name:   entry.Name,
		Place:  Place(entry.Place),
		Budget: convertFormula(entry.Budget),
		Body:   entry.Body,
	}
}

func convertFormula(formula reader.Formula) Annotation {
	return Annotation{
		Place:  Place(formula.Place),
		Tokens: convertAll(formula.Tokens, convertToken),
	}
}

func convertToken(token reader.Token) Token {
	switch token.Kind {
	case reader.Number:
		return TokenNumber{token.Text}
	case reader.Name:
		return TokenName{token.Text}
	}
	return TokenSymbol{token.Text}
}
