package typeahead

// #include "library.h"
import "C"

import (
	"math"
	"runtime"
	"time"
	"unicode/utf8"
	"unsafe"
)

func cDuration(d time.Duration) C.typeahead_Duration { return C.typeahead_Duration(d.Microseconds()) }

// The library's durations go further than Go's, as when a timeout is as long as Go allows.
func goDuration(micros C.typeahead_Duration) time.Duration {
	return min(time.Duration(micros), math.MaxInt64/time.Microsecond) * time.Microsecond
}

func cSettings(s Settings) C.typeahead_Settings {
	return C.typeahead_Settings{
		min_letters:     C.int64_t(s.MinLetters),
		max_text_bytes:  C.int64_t(s.MaxTextBytes),
		max_rows:        C.int64_t(s.MaxRows),
		max_places:      C.int64_t(s.MaxPlaces),
		request_timeout: cDuration(s.RequestTimeout),
		enter_timeout:   cDuration(s.EnterTimeout),
	}
}

func goSettings(s C.typeahead_Settings) Settings {
	return Settings{
		MinLetters:     int(s.min_letters),
		MaxTextBytes:   int(s.max_text_bytes),
		MaxRows:        int(s.max_rows),
		MaxPlaces:      int(s.max_places),
		RequestTimeout: goDuration(s.request_timeout),
		EnterTimeout:   goDuration(s.enter_timeout),
	}
}

func cDirection(direction Direction) C.typeahead_Direction {
	if direction == Down {
		return C.typeahead_Direction_down
	}
	return C.typeahead_Direction_up
}

func cStr(s string) C.typeahead_Str {
	return C.typeahead_Str{data: (*C.char)(unsafe.Pointer(unsafe.StringData(s))), size: C.size_t(len(s))}
}

// cPlace lends p's strings to the library, until they're unpinned. They're checked here, since
// the library's own check would cost the Session its state.
func cPlace(p Place, pinner *runtime.Pinner) (C.typeahead_Place, error) {
	if !utf8.ValidString(p.ID) || !utf8.ValidString(p.Label) || !utf8.ValidString(p.Keywords) {
		return C.typeahead_Place{}, ErrInvalidText
	}
	lend := func(s string) C.typeahead_Text {
		str := cStr(s)
		pinner.Pin(str.data)
		return C.typeahead_Text{data: str.data, size: str.size}
	}
	return C.typeahead_Place{id: lend(p.ID), label: lend(p.Label), keywords: lend(p.Keywords)}, nil
}

func cFound(found Found, pinner *runtime.Pinner) (C.typeahead_Found, error) {
	places := make([]C.typeahead_Place, len(found.Places))
	for i, p := range found.Places {
		var err error
		if places[i], err = cPlace(p, pinner); err != nil {
			return C.typeahead_Found{}, err
		}
	}
	list := C.typeahead_PlaceList{data: unsafe.SliceData(places), size: C.size_t(len(places))}
	pinner.Pin(list.data)
	return C.typeahead_Found{places: list, is_complete: C.bool(found.Complete)}, nil
}

// items views a list in the library's memory. An empty one's pointer may be anything, so it's
// never loaded.
func items[T any](data **T, size C.size_t) []T {
	if size == 0 {
		return nil
	}
	return unsafe.Slice(*data, size)
}

func goText(text *C.typeahead_Text) string {
	return string(items((**byte)(unsafe.Pointer(&text.data)), text.size))
}

func goPlace(place *C.typeahead_Place) Place {
	return Place{ID: goText(&place.id), Label: goText(&place.label), Keywords: goText(&place.keywords)}
}

func goStep(raw *C.typeahead_Step, origin time.Time) Step {
	var step Step
	for _, id := range items(&raw.cancel.data, raw.cancel.size) {
		step.Cancel = append(step.Cancel, int64(id))
	}
	if raw.send.is_some {
		step.Send = &Request{ID: int64(raw.send.value.id), Text: goText(&raw.send.value.text)}
	}
	if raw.redraw.is_some {
		step.Redraw = goView(&raw.redraw.value)
	}
	if raw.outcome.is_some {
		step.Outcome = goOutcome(&raw.outcome.value)
	}
	if raw.wake_at.is_some {
		step.WakeAt = origin.Add(goDuration(raw.wake_at.value))
	}
	return step
}

var statuses = [...]Status{
	C.typeahead_Status_idle:        Idle,
	C.typeahead_Status_provisional: Provisional,
	C.typeahead_Status_complete:    Complete,
	C.typeahead_Status_partial:     Partial,
	C.typeahead_Status_failed:      Failed,
}

func goView(raw *C.typeahead_View) *View {
	view := &View{List: int64(raw.list), Status: statuses[raw.status], Highlight: NoHighlight}
	rows := items(&raw.rows.data, raw.rows.size)
	for i := range rows {
		view.Rows = append(view.Rows, goPlace(&rows[i]))
	}
	if raw.highlight.is_some {
		view.Highlight = int(raw.highlight.value)
	}
	return view
}

func goOutcome(raw *C.typeahead_Outcome) *Outcome {
	value := unsafe.Pointer(&raw.anon0)
	switch raw.kind {
	case C.typeahead_Outcome_selected:
		return &Outcome{Kind: Selected, Place: goPlace((*C.typeahead_Place)(value))}
	case C.typeahead_Outcome_best_match:
		return &Outcome{Kind: BestMatch, Place: goPlace((*C.typeahead_Place)(value))}
	case C.typeahead_Outcome_as_typed:
		return &Outcome{Kind: AsTyped, Text: goText((*C.typeahead_Text)(value))}
	}
	panic("typeahead: the library has an outcome that this package doesn't know")
}
