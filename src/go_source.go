// The Go side of go_source.stet. stet adds its types and a main function to this package, where
// the reader can't import them, so this file converts between the two.
package main

import "allocbudget/src/reader"

func ReadPackage(files []File) (Program, error) {
	program, problems := reader.Read(convertAll(files, func(file File) reader.File {
		return reader.File(file)
	}))
	if len(problems) > 0 {
		return Program{}, InvalidPackage{Problems: problems}
	}
	return Program{EntryPoints: convertAll(program.EntryPoints, convertEntryPoint)}, nil
}

func convertAll[From, To any](items []From, convert func(From) To) []To {
	converted := make([]To, len(items))
	for i, item := range items {
		converted[i] = convert(item)
	}
	return converted
}

func convertEntryPoint(entry reader.EntryPoint) EntryPoint {
	return EntryPoint{
		Name:   entry.Name,
		Place:  Place(entry.Place),
		Budget: convertAnnotation(entry.Budget),
	}
}

func convertAnnotation(annotation reader.Annotation) Annotation {
	return Annotation{
		Place:  Place(annotation.Place),
		Tokens: convertAll(annotation.Tokens, convertToken),
	}
}

func convertToken(token reader.Token) Token {
	switch token.Kind {
	case reader.Number:
		return TokenNumber{token.Text}
	case reader.Name:
		return TokenName{token.Text}
	}
	return TokenSymbol{token.Text}
}
