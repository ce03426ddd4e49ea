package typeahead

import (
	"errors"
	"fmt"
	"math"
	"reflect"
	"sync"
	"sync/atomic"
	"testing"
	"time"
)

var (
	munich = Place{ID: "MUC", Label: "Munich", Keywords: "München"}
	mumbai = Place{ID: "BOM", Label: "Mumbai"}
	murcia = Place{ID: "RMU", Label: "Murcia"}
)

func at(ms int) time.Time {
	return time.Unix(1_800_000_000, 0).Add(time.Duration(ms) * time.Millisecond)
}

func open(t testing.TB, settings Settings) *Session {
	s, err := NewSession(settings)
	if err != nil {
		t.Fatal(err)
	}
	t.Cleanup(s.Close)
	return s
}

func keeping(maxPlaces int) Settings {
	settings := DefaultSettings()
	settings.MaxPlaces = maxPlaces
	return settings
}

// gives returns a check for a call's results, as in gives(t, Step{})(s.Tick(now)).
func gives(t *testing.T, want Step) func(Step, error) {
	return func(got Step, err error) {
		t.Helper()
		if err != nil || !reflect.DeepEqual(got, want) {
			t.Errorf("got %s, %v\nwant %s", describe(got), err, describe(want))
		}
	}
}

func describe(s Step) string { return fmt.Sprint(s.Cancel, s.Send, s.Redraw, s.Outcome, s.WakeAt) }

func failsWith(t *testing.T, want error) func(Step, error) {
	return func(_ Step, err error) {
		t.Helper()
		if !errors.Is(err, want) {
			t.Errorf("got the error %v, want %v", err, want)
		}
	}
}

func TestNarrowAndSelect(t *testing.T) {
	s := open(t, DefaultSettings())
	gives(t, Step{Send: &Request{1, "Mü"}, Redraw: &View{0, nil, Provisional, NoHighlight}, WakeAt: at(5000)})(
		s.SetText("Mü", at(0)))

	all := []Place{mumbai, munich, murcia}
	gives(t, Step{Redraw: &View{1, all, Complete, NoHighlight}})(s.Reply(1, Found{all, true}, at(100)))
	gives(t, Step{Redraw: &View{2, []Place{munich}, Complete, NoHighlight}})(s.SetText("Münc", at(200)))

	// The page still shows list 1.
	gives(t, Step{Redraw: &View{3, all, Provisional, 2}})(s.Arrow(Up, 1, at(210)))
	gives(t, Step{Redraw: &View{3, all, Provisional, 1}})(s.Arrow(Up, 3, at(400)))
	gives(t, Step{Redraw: &View{3, all, Provisional, 2}})(s.Arrow(Down, 3, at(500)))
	gives(t, Step{Redraw: &View{4, nil, Idle, NoHighlight}, Outcome: &Outcome{Kind: Selected, Place: murcia}})(
		s.Enter(at(600)))
}

func TestEnterBeforeTheAnswer(t *testing.T) {
	entered := func() *Session {
		s := open(t, DefaultSettings())
		s.SetText("mu", at(0))
		s.SetText("mur", at(100))
		gives(t, Step{Send: &Request{2, "mur"}, WakeAt: at(1650)})(s.Enter(at(150)))
		return s
	}
	closed := &View{0, nil, Idle, NoHighlight}
	gives(t, Step{Cancel: []int64{1}, Redraw: closed, Outcome: &Outcome{Kind: BestMatch, Place: murcia}})(
		entered().Reply(2, Found{Places: []Place{murcia}}, at(300)))
	gives(t, Step{Cancel: []int64{1, 2}, Redraw: closed, Outcome: &Outcome{Kind: AsTyped, Text: "mur"}})(
		entered().Tick(at(1650)))
}

func TestCutShortThenFailed(t *testing.T) {
	s := open(t, DefaultSettings())
	s.SetText("mu", at(0))
	rows := []Place{mumbai}
	gives(t, Step{Redraw: &View{1, rows, Partial, NoHighlight}})(s.Reply(1, Found{Places: rows}, at(100)))
	gives(t, Step{Send: &Request{2, "mumbai"}, Redraw: &View{1, rows, Provisional, NoHighlight}, WakeAt: at(5200)})(
		s.SetText("mumbai", at(200)))
	gives(t, Step{Redraw: &View{1, rows, Failed, NoHighlight}})(s.RequestFailed(2, at(300)))
}

// List 1 is Mumbai, Munich, Murcia. List 2 guesses Murcia for "murcia", which request 2 is asking for.
func askingForMurcia(t *testing.T) *Session {
	s := open(t, DefaultSettings())
	s.SetText("mu", at(0))
	s.Reply(1, Found{Places: []Place{mumbai, munich, murcia}}, at(100))
	s.SetText("murcia", at(200))
	return s
}

func TestTap(t *testing.T) {
	s := askingForMurcia(t)
	s.Enter(at(300))
	failsWith(t, ErrUnknownRow)(s.Tap(2, 1, at(400)))
	failsWith(t, ErrUnknownRow)(s.Tap(2, math.MinInt, at(400)))
	failsWith(t, ErrUnknownList)(s.Tap(math.MaxInt64, 0, at(400)))
	gives(t, Step{Cancel: []int64{2}, Redraw: &View{3, nil, Idle, NoHighlight}, Outcome: &Outcome{Kind: Selected, Place: munich}})(
		s.Tap(1, 1, at(500)))
	gives(t, Step{})(s.Tap(99, 0, at(550)))

	s.Close()
	failsWith(t, ErrClosed)(s.Tap(1, 1, at(600)))
}

func TestHover(t *testing.T) {
	s := askingForMurcia(t)
	gives(t, Step{WakeAt: at(1300)})(s.Hover(at(300)))
	gives(t, Step{WakeAt: at(1300)})(s.Reply(2, Found{Complete: true}, at(400)))
	gives(t, Step{Redraw: &View{3, nil, Complete, NoHighlight}})(s.Tick(at(1300)))
}

func TestEscapeAndLeave(t *testing.T) {
	dismissal := Step{Cancel: []int64{2}, Redraw: &View{3, nil, Idle, NoHighlight}}
	gives(t, dismissal)(askingForMurcia(t).Leave(at(300)))

	s := askingForMurcia(t)
	s.Enter(at(300))
	gives(t, Step{WakeAt: at(1800)})(s.Leave(at(350)))
	gives(t, dismissal)(s.Escape(at(400)))
	gives(t, Step{Send: &Request{3, "murcia"}, Redraw: &View{4, []Place{murcia}, Provisional, NoHighlight}, WakeAt: at(5500)})(
		s.Arrow(Down, 99, at(500)))
}

// Each row is tapped from a goroutine of its own, among hovers and dismissals.
func TestConcurrentTapsHaveOneOutcome(t *testing.T) {
	for range 100 {
		s := askingForMurcia(t)
		var group sync.WaitGroup
		var outcomes atomic.Int32
		for row, place := range []Place{mumbai, munich, murcia} {
			group.Go(func() {
				s.Hover(at(300))
				s.Leave(at(300))
				step, err := s.Tap(1, row, at(300))
				if step.Outcome != nil {
					outcomes.Add(1)
				}
				if err != nil || step.Outcome != nil && step.Outcome.Place != place {
					t.Errorf("for row %d, got %s, %v", row, describe(step), err)
				}
			})
		}
		group.Wait()
		if outcomes.Load() != 1 {
			t.Fatalf("got %d outcomes", outcomes.Load())
		}
	}
}

func TestBadInputLeavesTheSessionUsable(t *testing.T) {
	s := open(t, DefaultSettings())
	gives(t, Step{})(s.SetText("", at(0)))
	s.SetText("mu", at(0))
	failsWith(t, ErrInvalidText)(s.SetText("mu\xff", at(1)))
	for _, place := range []Place{{ID: "\xff"}, {Label: "\xc3"}, {Keywords: "\xed\xa0\x80"}} {
		failsWith(t, ErrInvalidText)(s.Reply(1, Found{Places: []Place{place}}, at(1)))
	}
	failsWith(t, ErrUnknownList)(s.Arrow(Down, math.MinInt64, at(1)))
	gives(t, Step{Redraw: &View{0, nil, Complete, NoHighlight}})(s.Reply(1, Found{Complete: true}, at(2)))

	s.Close()
	failsWith(t, ErrClosed)(s.Tick(at(3)))
}

func TestEnterAfterARefusedEditIsForTheTextBeforeIt(t *testing.T) {
	paris, palma := Place{ID: "PAR", Label: "Paris"}, Place{ID: "PMI", Label: "Palma"}
	s := open(t, DefaultSettings())
	s.SetText("pa", at(0))
	s.Reply(1, Found{[]Place{paris, palma}, true}, at(100))
	failsWith(t, ErrInvalidText)(s.SetText("pal\xff", at(200)))
	gives(t, Step{Redraw: &View{2, nil, Idle, NoHighlight}, Outcome: &Outcome{Kind: BestMatch, Place: paris}})(
		s.Enter(at(300)))
}

func TestSettings(t *testing.T) {
	if got := DefaultSettings(); got != (Settings{2, 256, 8, 100, 5 * time.Second, 1500 * time.Millisecond}) {
		t.Errorf("the defaults are %v", got)
	}
	if _, err := NewSession(Settings{}); err == nil {
		t.Error("settings of zero were accepted")
	}

	s := open(t, Settings{MinLetters: 1, MaxTextBytes: 3, MaxRows: 2, MaxPlaces: 3, RequestTimeout: math.MaxInt64, EnterTimeout: time.Second})
	gives(t, Step{})(s.SetText("muni", at(0)))
	if step, _ := s.SetText("m", at(1000)); step.Send == nil || step.WakeAt.Year() < 2300 {
		t.Errorf("with no timeout, got %s", describe(step))
	}
	gives(t, Step{Redraw: &View{1, []Place{mumbai, munich}, Partial, NoHighlight}})(
		s.Reply(1, Found{[]Place{mumbai, munich, murcia}, true}, at(1100)))
}

func TestMaxPlaces(t *testing.T) {
	for _, maxPlaces := range []int{0, -1} {
		if _, err := NewSession(keeping(maxPlaces)); err == nil {
			t.Errorf("a MaxPlaces of %d was accepted", maxPlaces)
		}
	}

	s := open(t, keeping(1))
	s.SetText("mu", at(0))
	for _, dropped := range []Place{{ID: "\xff"}, {Label: "\xff"}, {Keywords: "\xff"}} {
		failsWith(t, ErrInvalidText)(s.Reply(1, Found{Places: []Place{mumbai, dropped}}, at(50)))
	}
	gives(t, Step{Redraw: &View{1, []Place{mumbai}, Partial, NoHighlight}})(
		s.Reply(1, Found{[]Place{mumbai, munich}, true}, at(100)))
}

// Several goroutines share each session, and it's closed while they're at it.
func TestConcurrentCallers(t *testing.T) {
	var group sync.WaitGroup
	for range 4 {
		s := open(t, DefaultSettings())
		var sent sync.Map
		for caller := range 4 {
			group.Add(1)
			go func() {
				defer group.Done()
				for n := range 500 {
					place := Place{ID: "id", Label: fmt.Sprintf("town%dx%d", caller, n)}
					s.SetText("", time.Now())
					step, err := s.SetText(place.Label, time.Now())
					if step.Send != nil {
						if _, again := sent.LoadOrStore(step.Send.ID, true); again || step.Send.Text != place.Label {
							t.Errorf("for %q, got %v", place.Label, step.Send)
						}
						step, err = s.Reply(step.Send.ID, Found{[]Place{place}, true}, time.Now())
						if step.Redraw != nil && step.Redraw.Status == Complete && !reflect.DeepEqual(step.Redraw.Rows, []Place{place}) {
							t.Errorf("for %q, got %v", place.Label, step.Redraw)
						}
					}
					if err != nil && !errors.Is(err, ErrClosed) {
						t.Error(err)
					}
				}
				s.Close()
			}()
		}
	}
	group.Wait()
}

func TestMatches(t *testing.T) {
	for text, want := range map[string]bool{"mun": true, "MÜNCHEN, mu": true, "unich": false, "mun Ⅱ": false} {
		if got, err := Matches(text, munich); got != want || err != nil {
			t.Errorf("%q gives %v, %v", text, got, err)
		}
	}
	for text, place := range map[string]Place{"mu\xff": munich, "mu": {Label: "Mu\xff"}} {
		if _, err := Matches(text, place); !errors.Is(err, ErrInvalidText) {
			t.Errorf("%q and %q give the error %v", text, place.Label, err)
		}
	}
}

func TestMatchesGoesByBothSpellingsAndKeywordsButNotTheID(t *testing.T) {
	xian := Place{ID: "XIY", Label: "Xi'an, China", Keywords: "Sian"}
	for text, want := range map[string]bool{
		"xian": true, "an xi": true, "sian ch": true, "?!": true, "": true,
		"ian": false, "xiy": false, "xi'ang": false,
	} {
		if got, err := Matches(text, xian); got != want || err != nil {
			t.Errorf("%q gives %v, %v", text, got, err)
		}
	}
}
