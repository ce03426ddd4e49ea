// Demo plays a traveler's script through a gateway (gateway.go) to a slow, pretend server, and prints
// what happens. Each argument is text to type, or one of :back, :up, :down, :enter, :escape,
// :hover, :leave, :focus and :wait. :tap0 taps the first row, :tap1 the second, and so on. A finger
// can land earlier, with :touch, and its tap then names the list that was showing at that time.
package main

import (
	"context"
	"fmt"
	"io"
	"log"
	"os"
	"strconv"
	"strings"
	"sync/atomic"
	"time"

	"typeahead"
)

var cities = []string{
	"San Francisco", "Salzburg", "Santiago", "San Diego", "Sapporo", "Santorini", "San Juan",
	"Santa Fe", "San Jose", "Santander", "Paris", "Palma", "Parma", "Rome", "New York", "York",
}

const (
	serverLimit = 4
	keyGap      = 130 * time.Millisecond
)

type demo struct {
	log     *log.Logger
	started time.Time
	events  chan Event
	seen    atomic.Int64
}

func (d *demo) say(format string, args ...any) {
	d.log.Printf("%5d ms  %s", time.Since(d.started).Milliseconds(), fmt.Sprintf(format, args...))
}

func (d *demo) Events() <-chan Event { return d.events }

func (d *demo) Draw(view typeahead.View) {
	var rows []string
	for at, place := range view.Rows {
		if at == view.Highlight {
			place.Label = ">" + place.Label + "<"
		}
		rows = append(rows, place.Label)
	}
	d.seen.Store(view.List)
	d.say("  draw [%s] %s", strings.Join(rows, ", "), view.Status)
}

// search takes longer over shorter text, so replies can overtake each other.
func (d *demo) search(ctx context.Context, text string) (typeahead.Found, error) {
	d.say("  send %q", text)
	select {
	case <-time.After(1500 * time.Millisecond / time.Duration(len(text))):
	case <-ctx.Done():
		return typeahead.Found{}, ctx.Err()
	}

	// A server that misses a place which Matches would find mustn't call its answer complete.
	var places []typeahead.Place
	for _, city := range cities {
		place := typeahead.Place{ID: city, Label: city}
		isMatch, err := typeahead.Matches(text, place)
		if err != nil {
			return typeahead.Found{}, err
		}
		if isMatch {
			places = append(places, place)
		}
	}
	given := places[:min(len(places), serverLimit)]
	d.say("reply for %q, with %d of %d", text, len(given), len(places))
	return typeahead.Found{Places: given, Complete: len(given) == len(places)}, nil
}

// travel presses the keys, waits a while, and hangs up.
func (d *demo) travel(ctx context.Context, script []string) {
	defer close(d.events)
	pause := func(length time.Duration) {
		select {
		case <-time.After(length):
		case <-ctx.Done():
		}
	}
	press := func(event Event, shown string) {
		if ctx.Err() == nil {
			d.say("%s", shown)
			d.events <- event
			pause(keyGap)
		}
	}
	var box []rune
	edit := func(text []rune) {
		box = text
		press(Event{Name: "edit", Text: string(box)}, fmt.Sprintf("type %q", string(box)))
	}

	var touched *int64 // The list that a finger has landed on.
	tap := func(row int) {
		seen := d.seen.Load()
		if touched != nil {
			seen, touched = *touched, nil
		}
		press(Event{Name: "tap", Seen: seen, Row: row}, fmt.Sprintf("tap row %d", row))
	}

	for _, word := range script {
		if number, ok := strings.CutPrefix(word, ":tap"); ok {
			if row, err := strconv.Atoi(number); err == nil {
				tap(row)
				continue
			}
		}
		switch word {
		case ":wait":
			pause(500 * time.Millisecond)
		case ":back":
			edit(box[:max(len(box)-1, 0)])
		case ":up", ":down", ":enter", ":escape", ":hover", ":leave":
			press(Event{Name: word[1:], Seen: d.seen.Load()}, word[1:])
		case ":focus":
			press(Event{Name: "edit", Text: string(box)}, "focus")
		case ":touch":
			seen := d.seen.Load()
			touched = &seen
			press(Event{Name: "hover"}, "touch")
		default:
			for _, c := range word {
				edit(append(box, c))
			}
		}
	}
	pause(2 * time.Second)
}

func run(script []string, out io.Writer) error {
	d := &demo{log: log.New(out, "", 0), started: time.Now(), events: make(chan Event, 1)}
	ctx, stop := context.WithCancel(context.Background())
	defer stop()
	go d.travel(ctx, script)

	outcome, err := Serve(d, d.search)
	if outcome != nil {
		d.say("  %s: %s", outcome.Kind, outcome.Place.Label+outcome.Text)
	}
	return err
}

func main() {
	script := os.Args[1:]
	if len(script) == 0 {
		script = []string{"sant", ":wait", "a", ":down", ":down", ":enter"}
	}
	if err := run(script, os.Stdout); err != nil {
		log.Fatal(err)
	}
}
