// Demo plays a traveler's script through a gateway (gateway.go) to a slow, pretend server, and prints
// what happens. Each argument is text to type, or one of :back, :up, :down, :enter, :escape,
// :hover, :leave, :focus and :wait. :tap0 taps the first row, :tap1 the second, and so on. A finger
// can land earlier, with :touch, and its tap then names the list that was showing at that time.
package main

import (
	"context"
	"fmt"
	"io"
	"log"
	"os"
	"time"

	"typeahead"
)

var cities = []string{
	"San Francisco", "Salzburg", "Santiago", "San Diego", "Sapporo", "Santorini", "San Juan",
	"Santa Fe", "San Jose", "Santander", "Paris", "Palma", "Parma", "Rome", "New York", "York",
}

const (
	serverLimit = 4
	actionGap   = 130 * time.Millisecond
)

// A demo plays the server, and prints each thing that happens with its time.
type demo struct {
	log     *log.Logger
	started time.Time
}

func (d *demo) say(format string, args ...any) {
	d.log.Printf("%5d ms  %s", time.Since(d.started).Milliseconds(), fmt.Sprintf(format, args...))
}

// search takes longer over shorter text, so replies can overtake each other.
func (d *demo) search(ctx context.Context, text string) (typeahead.Found, error) {
	d.say("  send %q", text)
	select {
	case <-time.After(1500 * time.Millisecond / time.Duration(len(text))):
	case <-ctx.Done():
		return typeahead.Found{}, ctx.Err()
	}

	// A server that misses a place which Matches would find mustn't call its answer complete.
	var places []typeahead.Place
	for _, city := range cities {
		place := typeahead.Place{ID: city, Label: city}
		isMatch, err := typeahead.Matches(text, place)
		if err != nil {
			return typeahead.Found{}, err
		}
		if isMatch {
			places = append(places, place)
		}
	}
	given := places[:min(len(places), serverLimit)]
	d.say("reply for %q, with %d of %d", text, len(given), len(places))
	return typeahead.Found{Places: given, Complete: len(given) == len(places)}, nil
}

// travel plays the actions at a traveler's pace, waits a while, and hangs up.
func travel(ctx context.Context, page *pretendPage, actions []action) {
	defer page.hangUp()
	for _, a := range actions {
		if ctx.Err() != nil {
			return
		}
		if a.name == "wait" {
			pause(ctx, 500*time.Millisecond)
		} else {
			page.play(a)
			pause(ctx, actionGap)
		}
	}
	pause(ctx, 2*time.Second)
}

func pause(ctx context.Context, length time.Duration) {
	select {
	case <-time.After(length):
	case <-ctx.Done():
	}
}

func run(script []string, out io.Writer) error {
	d := &demo{log: log.New(out, "", 0), started: time.Now()}
	page := &pretendPage{say: d.say, events: make(chan Event, 1)}
	ctx, stop := context.WithCancel(context.Background())
	defer stop()
	go travel(ctx, page, readScript(script))

	outcome, err := Serve(page, d.search)
	if outcome != nil {
		d.say("  %s: %s", outcome.Kind, outcome.Place.Label+outcome.Text)
	}
	return err
}

func main() {
	script := os.Args[1:]
	if len(script) == 0 {
		script = []string{"sant", ":wait", "a", ":down", ":down", ":enter"}
	}
	if err := run(script, os.Stdout); err != nil {
		log.Fatal(err)
	}
}
