package typeahead

import (
	"fmt"
	"math"
	"strings"
	"testing"
	"time"
)

func towns(count int) []Place { return townsLabeled("São Town %d, Brazil", count) }

func townsLabeled(format string, count int) []Place {
	places := make([]Place, count)
	for i := range places {
		places[i] = Place{ID: fmt.Sprint(i), Label: fmt.Sprintf(format, i), Keywords: "Sao Cidade"}
	}
	return places
}

// withHugeText returns a Session whose box has 9 MB of text, and the Outcome of submitting that.
func withHugeText(t *testing.T) (*Session, Outcome) {
	s := open(t, DefaultSettings())
	text := strings.Repeat("é ", 3<<20)
	gives(t, Step{})(s.SetText(text, at(0)))
	return s, Outcome{Kind: AsTyped, Text: text}
}

// enterGives is like gives, but doesn't print an Outcome that may be huge.
func enterGives(t *testing.T, s *Session, want Outcome, now time.Time) {
	t.Helper()
	if step, err := s.Enter(now); err != nil || step.Outcome == nil || *step.Outcome != want {
		t.Errorf("the text wasn't submitted as typed: %v", err)
	}
}

// answeredWith returns a Session in which "sa" is answered in full with places, as list 1.
func answeredWith(t *testing.T, settings Settings, places []Place) *Session {
	t.Helper()
	s := open(t, settings)
	s.SetText("sa", at(0))
	view := View{1, places, Complete, NoHighlight}
	if len(places) > settings.MaxRows {
		view.Rows, view.Status = places[:settings.MaxRows], Partial
	}
	gives(t, Step{Redraw: &view})(s.Reply(1, Found{places, true}, at(1)))
	return s
}

// bytesAfter returns the bytes in a Session's heap after 16 replies of that many places.
func bytesAfter(t *testing.T, count int) int {
	s := open(t, DefaultSettings())
	places := towns(count)
	for n := range 16 {
		s.SetText("", at(n))
		step, _ := s.SetText(fmt.Sprint("sao ", 10+n), at(n))
		if step.Send == nil {
			t.Fatalf("request %d wasn't sent", n)
		}
		gives(t, Step{Redraw: &View{step.Redraw.List + 1, places[:8], Partial, NoHighlight}})(
			s.Reply(step.Send.ID, Found{Places: places}, at(n)))
	}
	return int(s.state.heap.size)
}

func TestHugeText(t *testing.T) {
	s, asTyped := withHugeText(t)
	enterGives(t, s, asTyped, at(1))
}

func TestHugeTextDismissed(t *testing.T) {
	s, asTyped := withHugeText(t)
	gives(t, Step{})(s.Escape(at(1)))
	gives(t, Step{})(s.Arrow(Down, 0, at(2)))
	gives(t, Step{})(s.Leave(at(3)))
	enterGives(t, s, asTyped, at(4))
}

func TestTapAtTheEndOfAHugeList(t *testing.T) {
	settings := keeping(math.MaxInt)
	settings.MaxRows = 100_000
	places := towns(100_000)
	s := answeredWith(t, settings, places)
	gives(t, Step{WakeAt: at(1002)})(s.Hover(at(2)))
	gives(t, Step{Redraw: &View{2, nil, Idle, NoHighlight}})(s.Escape(at(3)))
	gives(t, Step{Outcome: &Outcome{Kind: Selected, Place: places[99_999]}})(s.Tap(1, 99_999, at(4)))
}

func TestHugeAnswer(t *testing.T) {
	places := towns(100_000)
	s := answeredWith(t, keeping(math.MaxInt), places)
	gives(t, Step{Redraw: &View{2, places[99_999:], Complete, NoHighlight}})(s.SetText("sao 99999", at(2)))
}

func TestExactNameAtTheEndOfAHugeAnswer(t *testing.T) {
	exact := Place{ID: "exact", Label: "São Town (Brazil)"}
	places := append(towns(100_000), exact)
	s := answeredWith(t, keeping(math.MaxInt), places)

	rows := append([]Place{exact}, places[:7]...)
	gives(t, Step{Redraw: &View{2, rows, Partial, NoHighlight}})(s.SetText("sao town", at(2)))
	gives(t, Step{Redraw: &View{3, nil, Idle, NoHighlight}, Outcome: &Outcome{Kind: BestMatch, Place: exact}})(
		s.Enter(at(3)))
}

func TestHugeAnswerFullOfApostrophes(t *testing.T) {
	places := townsLabeled("Sa’Town'%d（Brazil）", 100_000)
	long := Place{ID: "long", Label: "Sa" + strings.Repeat("ʻa", 500_000)}
	s := answeredWith(t, keeping(math.MaxInt), append(places, long))

	rows := append([]Place{places[9999]}, places[99_990:99_997]...)
	gives(t, Step{Redraw: &View{2, rows, Partial, NoHighlight}})(s.SetText("satown9999", at(2)))
	gives(t, Step{Redraw: &View{3, []Place{long}, Complete, NoHighlight}})(s.SetText("saaaa", at(3)))
}

func TestWholeLabelAtTheEndOfAHugeAnswerFullOfNumerals(t *testing.T) {
	places := townsLabeled("Saʿda Ⅱ, ⑵ %d", 100_000)
	long := Place{ID: "long", Label: "Sa" + strings.Repeat("ʿⅧ", 500_000)}
	whole := Place{ID: "whole", Label: "Saʿda Ⅱ, ⑵"}
	s := answeredWith(t, keeping(math.MaxInt), append(places, long, whole))

	rows := append([]Place{whole}, places[:7]...)
	gives(t, Step{Redraw: &View{2, rows, Partial, NoHighlight}})(s.SetText("sada ii 2", at(2)))
	gives(t, Step{Redraw: &View{3, []Place{long}, Complete, NoHighlight}})(s.SetText("saviiiviii", at(3)))
}

// The default keeps the first 100, so the last place has to be asked for.
func TestHugeAnswerIsCutShort(t *testing.T) {
	places := towns(100_000)
	s := answeredWith(t, DefaultSettings(), places)
	gives(t, Step{Send: &Request{2, "sao 99999"}, Redraw: &View{2, nil, Provisional, NoHighlight}, WakeAt: at(5002)})(
		s.SetText("sao 99999", at(2)))
}

func TestDroppedPlacesUseNoMemory(t *testing.T) {
	want := bytesAfter(t, 100)
	for _, count := range []int{101, 2000, 20_000} {
		if got := bytesAfter(t, count); got != want {
			t.Errorf("replies of %d places leave %d bytes, and those of 100 leave %d", count, got, want)
		}
	}
}

// A keystroke that narrows a complete answer of 50 places, and redraws.
func BenchmarkKeystroke(b *testing.B) {
	s := open(b, DefaultSettings())
	s.SetText("sa", at(0))
	s.Reply(1, Found{towns(50), true}, at(1))
	texts := []string{"sao t 1", "sao t"}
	for n := 0; b.Loop(); n++ {
		if step, _ := s.SetText(texts[n%2], time.Now()); step.Redraw == nil {
			b.Fatal("no redraw")
		}
	}
}
