package main

import (
	"strconv"
	"strings"
)

// An action is one thing that the traveler does.
type action struct {
	name string // "type", "tap", or another word of the script without its colon.
	char rune   // What's typed.
	row  int    // What's tapped.
}

// readScript returns the actions that the words stand for. Any word that it doesn't know is typed.
func readScript(words []string) []action {
	var actions []action
	for _, word := range words {
		actions = append(actions, readWord(word)...)
	}
	return actions
}

func readWord(word string) []action {
	switch word {
	case ":back", ":up", ":down", ":enter", ":escape", ":hover", ":leave", ":focus", ":touch", ":wait":
		return []action{{name: word[1:]}}
	}
	if number, ok := strings.CutPrefix(word, ":tap"); ok {
		if row, err := strconv.Atoi(number); err == nil {
			return []action{{name: "tap", row: row}}
		}
	}

	var keys []action
	for _, c := range word {
		keys = append(keys, action{name: "type", char: c})
	}
	return keys
}
