package main

import (
	"io"
	"log"
	"reflect"
	"strings"
	"testing"
	"testing/synctest"

	"typeahead"
)

// Ways to write plain text that README.md's rule for a match makes nothing of.
var respellings = []func(string) string{
	strings.Clone,
	strings.ToUpper,
	strings.NewReplacer("a", "á", "e", "È", "o", "ộ", "n", "ñ", "s", "ș").Replace,
	strings.NewReplacer("a", "a\u0301", "o", "o\u0308").Replace,
	strings.NewReplacer("a", "ａ", "s", "Ｓ").Replace,
	strings.NewReplacer("a", "a\u00ad", "o", "\u200do").Replace,
	strings.NewReplacer("i", "Ⅰ", "d", "ⅾ", "m", "Ⅿ").Replace,
	strings.NewReplacer(" ", "-").Replace,
	strings.NewReplacer(" ", "ʿ").Replace,
	func(text string) string { return "(" + text + "), ✈\ufe0f" },
}

// plainAnswer is the right answer for text that has only spaces and the letters a to z.
func plainAnswer(text string) typeahead.Found {
	found := typeahead.Found{Complete: true}
	for _, city := range cities {
		isMatch := true
		for _, word := range strings.Fields(text) {
			isMatch = isMatch && strings.Contains(" "+strings.ToLower(city), " "+word)
		}
		if isMatch && len(found.Places) == serverLimit {
			found.Complete = false
		} else if isMatch {
			found.Places = append(found.Places, typeahead.Place{ID: city, Label: city})
		}
	}
	return found
}

// This types each run of each city's letters, in each way of writing it.
func TestServerKeepsTheRuleForComplete(t *testing.T) {
	synctest.Test(t, func(t *testing.T) {
		d := &demo{log: log.New(io.Discard, "", 0)}
		for _, city := range cities {
			for start := range len(city) {
				for end := start + 2; end <= len(city); end++ {
					plain := strings.ToLower(city[start:end])
					want := plainAnswer(plain)
					for _, respell := range respellings {
						got, err := d.search(t.Context(), respell(plain))
						if err != nil || !reflect.DeepEqual(got, want) {
							t.Fatalf("%q is answered with %v, %v\nwant %v", respell(plain), got, err, want)
						}
					}
				}
			}
		}
	})
}
