package main

import (
	"context"
	"errors"
	"time"

	"typeahead"
)

// An Event is a message from the page.
type Event struct {
	Name string // "edit", "up", "down", "enter", "tap", "hover", "escape" or "leave"
	Text string // For an edit, what the box now holds. The page sends that on focus too.
	Seen int64  // For an arrow, the number of the list that was on the page. For a tap, when the finger landed.
	Row  int    // For a tap, the row's position, counting from 0.
}

// A Page is the gateway's end of one traveler's connection.
type Page interface {
	Events() <-chan Event
	Draw(typeahead.View)
}

// Search asks the server for the places that match some text.
type Search func(ctx context.Context, text string) (typeahead.Found, error)

type reply struct {
	id    int64
	found typeahead.Found
	err   error
}

// Serve runs one search box until Enter or a tap has an outcome. It returns nil if the page hangs up first.
func Serve(page Page, search Search) (*typeahead.Outcome, error) {
	session, err := typeahead.NewSession(typeahead.DefaultSettings())
	if err != nil {
		return nil, err
	}
	defer session.Close()
	ctx, cancelAll := context.WithCancel(context.Background())
	defer cancelAll()

	replies := make(chan reply)
	cancels := map[int64]context.CancelFunc{}
	forget := func(id int64) {
		if cancel, ok := cancels[id]; ok {
			cancel()
			delete(cancels, id)
		}
	}

	var wake <-chan time.Time
	for {
		var step typeahead.Step
		select {
		case event, ok := <-page.Events():
			if !ok {
				return nil, nil
			}
			step, err = reportEvent(session, event)
		case r := <-replies:
			forget(r.id)
			step, err = reportReply(session, r)
		case <-wake:
			step, err = session.Tick(time.Now())
		}
		if errors.Is(err, typeahead.ErrUnknownList) || errors.Is(err, typeahead.ErrUnknownRow) {
			continue // The page is far behind, or named no row. Nothing changed, so the timer stands.
		}
		if err != nil {
			return nil, err
		}

		for _, id := range step.Cancel {
			forget(id)
		}
		if step.Send != nil {
			cancels[step.Send.ID] = start(ctx, search, *step.Send, replies)
		}
		if step.Redraw != nil {
			page.Draw(*step.Redraw)
		}
		if step.Outcome != nil {
			return step.Outcome, nil
		}
		wake = nil
		if !step.WakeAt.IsZero() {
			wake = time.After(time.Until(step.WakeAt))
		}
	}
}

func reportEvent(session *typeahead.Session, event Event) (typeahead.Step, error) {
	switch event.Name {
	case "edit":
		return session.SetText(event.Text, time.Now())
	case "up":
		return session.Arrow(typeahead.Up, event.Seen, time.Now())
	case "down":
		return session.Arrow(typeahead.Down, event.Seen, time.Now())
	case "enter":
		return session.Enter(time.Now())
	case "tap":
		return session.Tap(event.Seen, event.Row, time.Now())
	case "hover":
		return session.Hover(time.Now())
	case "escape":
		return session.Escape(time.Now())
	case "leave":
		return session.Leave(time.Now())
	}
	return typeahead.Step{}, errors.New("unknown event " + event.Name)
}

func reportReply(session *typeahead.Session, r reply) (typeahead.Step, error) {
	if r.err == nil {
		step, err := session.Reply(r.id, r.found, time.Now())
		if !errors.Is(err, typeahead.ErrInvalidText) {
			return step, err
		}
	}
	return session.RequestFailed(r.id, time.Now())
}

// start runs a request in the background, and returns the function that cancels it.
func start(ctx context.Context, search Search, request typeahead.Request, replies chan<- reply) context.CancelFunc {
	ctx, cancel := context.WithCancel(ctx)
	go func() {
		found, err := search(ctx, request.Text)
		select {
		case replies <- reply{request.ID, found, err}:
		case <-ctx.Done():
		}
	}()
	return cancel
}
