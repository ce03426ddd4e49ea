package main

import (
	"fmt"
	"strings"
	"sync/atomic"

	"typeahead"
)

// A pretendPage does what the page in a traveler's browser would, but prints what it draws.
type pretendPage struct {
	say     func(format string, args ...any)
	events  chan Event
	box     []rune
	showing atomic.Int64 // The number of the list that's drawn. The gateway's goroutine sets it.
	touched *int64       // The list that a finger has landed on, until its tap.
}

func (p *pretendPage) Events() <-chan Event { return p.events }

func (p *pretendPage) Draw(view typeahead.View) {
	var rows []string
	for at, place := range view.Rows {
		if at == view.Highlight {
			place.Label = ">" + place.Label + "<"
		}
		rows = append(rows, place.Label)
	}
	p.showing.Store(view.List)
	p.say("  draw [%s] %s", strings.Join(rows, ", "), view.Status)
}

// play sends the gateway the Event that a page would for that action.
func (p *pretendPage) play(a action) {
	seen := p.showing.Load()
	switch a.name {
	case "type":
		p.edit(append(p.box, a.char))
	case "back":
		p.edit(p.box[:max(len(p.box)-1, 0)])
	case "focus":
		p.send(Event{Name: "edit", Text: string(p.box)}, "focus")
	case "touch":
		p.touched = &seen
		p.send(Event{Name: "hover"}, "touch")
	case "tap":
		if p.touched != nil {
			seen, p.touched = *p.touched, nil
		}
		p.send(Event{Name: "tap", Seen: seen, Row: a.row}, fmt.Sprintf("tap row %d", a.row))
	default:
		p.send(Event{Name: a.name, Seen: seen}, a.name)
	}
}

func (p *pretendPage) edit(text []rune) {
	p.box = text
	p.send(Event{Name: "edit", Text: string(text)}, fmt.Sprintf("type %q", string(text)))
}

func (p *pretendPage) send(event Event, shown string) {
	p.say("%s", shown)
	p.events <- event
}

func (p *pretendPage) hangUp() { close(p.events) }
