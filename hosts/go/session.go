// Package typeahead makes the decisions behind a search-as-you-type box. Report each event to a
// Session, and do what the Step that comes back says.
//
// The decisions are made by the Stet library in lib/. This package only carries values to and fro.
package typeahead

// #cgo LDFLAGS: ${SRCDIR}/lib/libtypeahead.a
// #include <stdlib.h>
// #include "library.h"
//
// typedef struct {
//   typeahead_Heap heap;
//   typeahead_Session session;
//
//   // Results stay in C's memory too. The parts that are absent hold leftover bytes, which Go's
//   // runtime would take for pointers.
//   typeahead_Step step;
//   typeahead_StepOrUnknownList arrow;
//   typeahead_StepOrUnknownListOrUnknownRow tap;
// } State;
import "C"

import (
	"embed"
	"errors"
	"fmt"
	"runtime"
	"sync"
	"time"
	"unicode/utf8"
	"unsafe"
)

// Go only knows that lib/ is part of this package because it's embedded. Without this, `go mod vendor`
// would leave it behind, and the build cache would miss a new build. The linker drops the unused copy.
//
//go:embed lib
var _ embed.FS

// After one of these errors, the Session is as it was before the call.
var (
	ErrInvalidText = errors.New("typeahead: text isn't valid UTF-8")
	ErrUnknownList = errors.New("typeahead: that list was never drawn, or was replaced too long ago")
	ErrUnknownRow  = errors.New("typeahead: that list had no such row")
	ErrClosed      = errors.New("typeahead: the session is closed")
)

var errOutOfMemory = errors.New("typeahead: out of memory")

// A Session is one traveler's search box. Any goroutine may call it, but its Steps have to be
// carried out in order, so it's simplest to drive it from one.
type Session struct {
	mutex  sync.Mutex
	state  *C.State   // In C's memory, since the library keeps pointers to it. It's nil once closed.
	origin *time.Time // The time of the first event, from which the library counts.
}

// DefaultSettings suit a list of destinations.
func DefaultSettings() Settings { return goSettings(C.typeahead_default_settings()) }

// Matches reports whether a Complete answer for text has to have place, by the rule in README.md.
func Matches(text string, place Place) (bool, error) {
	if !utf8.ValidString(text) {
		return false, ErrInvalidText
	}
	var pinner runtime.Pinner
	defer pinner.Unpin()
	raw, err := cPlace(place, &pinner)
	if err != nil {
		return false, err
	}

	heap := (*C.typeahead_Heap)(C.calloc(1, C.sizeof_typeahead_Heap))
	if heap == nil {
		return false, errOutOfMemory
	}
	defer C.free(unsafe.Pointer(heap))
	defer C.typeahead_free_heap(heap)

	runtime.LockOSThread() // For stopError.
	defer runtime.UnlockOSThread()
	var isMatch C.bool
	if C.typeahead_try_matches(heap, cStr(text), &raw, &isMatch) != C.typeahead_RETURNED {
		return false, stopError()
	}
	return bool(isMatch), nil
}

// NewSession returns a Session whose box is empty. Close it when the connection ends.
func NewSession(settings Settings) (*Session, error) {
	s := &Session{state: (*C.State)(C.calloc(1, C.sizeof_State))}
	if s.state == nil {
		return nil, errOutOfMemory
	}
	limits := cSettings(settings)

	runtime.LockOSThread() // For stopError.
	defer runtime.UnlockOSThread()
	if C.typeahead_try_Session_new(&s.state.heap, &limits, &s.state.session) != C.typeahead_RETURNED {
		return nil, s.closeAfterStop()
	}
	return s, nil
}

// Close frees the Session's memory, which isn't garbage-collected. It may be called again.
func (s *Session) Close() {
	s.mutex.Lock()
	defer s.mutex.Unlock()
	s.free()
}

// SetText reports that the traveler has edited the box, which now holds text. Even the text
// that it already held reopens a list that's dismissed or has had its Outcome.
func (s *Session) SetText(text string, now time.Time) (Step, error) {
	if !utf8.ValidString(text) {
		return Step{}, ErrInvalidText
	}
	return s.report(now, plainStep, func(at C.typeahead_Duration) C.typeahead_TryStatus {
		return C.typeahead_try_Session_set_text(&s.state.heap, &s.state.session, cStr(text), at, &s.state.step)
	})
}

// Arrow reports an arrow key. seen is the List of the View that was on the page when it was
// pressed, which may not be the last one that was sent there. If the list is dismissed, the key
// only reopens it.
func (s *Session) Arrow(direction Direction, seen int64, now time.Time) (Step, error) {
	return s.report(now, arrowStep, func(at C.typeahead_Duration) C.typeahead_TryStatus {
		return C.typeahead_try_Session_arrow(
			&s.state.heap, &s.state.session, cDirection(direction), C.int64_t(seen), at, &s.state.arrow)
	})
}

// Enter reports the Enter key. Its Outcome is in this Step, or a later one if the answer is still
// to come. An edit, a highlight, a tap or Escape before then calls it off.
func (s *Session) Enter(now time.Time) (Step, error) {
	return s.report(now, plainStep, func(at C.typeahead_Duration) C.typeahead_TryStatus {
		return C.typeahead_try_Session_enter(&s.state.heap, &s.state.session, at, &s.state.step)
	})
}

// Tap reports a tap or a click on a row, counting from 0, and selects its place. seen is the List
// of the View that was on the page when the finger landed. It may be refused, with ErrUnknownList
// or ErrUnknownRow.
func (s *Session) Tap(seen int64, row int, now time.Time) (Step, error) {
	return s.report(now, tapStep, func(at C.typeahead_Duration) C.typeahead_TryStatus {
		return C.typeahead_try_Session_tap(
			&s.state.heap, &s.state.session, C.int64_t(seen), C.int64_t(row), at, &s.state.tap)
	})
}

// Hover reports that the pointer moved over the list, or a finger landed on it. That holds the
// View still for a second.
func (s *Session) Hover(now time.Time) (Step, error) {
	return s.report(now, plainStep, func(at C.typeahead_Duration) C.typeahead_TryStatus {
		return C.typeahead_try_Session_hover(&s.state.heap, &s.state.session, at, &s.state.step)
	})
}

// Escape reports the Escape key, which dismisses the list until the next SetText or Arrow.
func (s *Session) Escape(now time.Time) (Step, error) {
	return s.report(now, plainStep, func(at C.typeahead_Duration) C.typeahead_TryStatus {
		return C.typeahead_try_Session_escape(&s.state.heap, &s.state.session, at, &s.state.step)
	})
}

// Leave reports that the box has lost focus. It's like Escape, but does nothing while an Enter is
// waiting.
func (s *Session) Leave(now time.Time) (Step, error) {
	return s.report(now, plainStep, func(at C.typeahead_Duration) C.typeahead_TryStatus {
		return C.typeahead_try_Session_leave(&s.state.heap, &s.state.session, at, &s.state.step)
	})
}

// Reply reports the server's answer to the Request with that id. If it has more than MaxPlaces
// places, the rest are dropped, and it counts as cut short even if it's Complete.
func (s *Session) Reply(id int64, found Found, now time.Time) (Step, error) {
	var pinner runtime.Pinner
	defer pinner.Unpin()
	answer, err := cFound(found, &pinner)
	if err != nil {
		return Step{}, err
	}
	return s.report(now, plainStep, func(at C.typeahead_Duration) C.typeahead_TryStatus {
		return C.typeahead_try_Session_reply(
			&s.state.heap, &s.state.session, C.int64_t(id), &answer, at, &s.state.step)
	})
}

// RequestFailed reports that the Request with that id has ended without an answer.
func (s *Session) RequestFailed(id int64, now time.Time) (Step, error) {
	return s.report(now, plainStep, func(at C.typeahead_Duration) C.typeahead_TryStatus {
		return C.typeahead_try_Session_request_failed(
			&s.state.heap, &s.state.session, C.int64_t(id), at, &s.state.step)
	})
}

// Tick reports that time has passed. Call it at the last Step's WakeAt, or simply every so often.
func (s *Session) Tick(now time.Time) (Step, error) {
	return s.report(now, plainStep, func(at C.typeahead_Duration) C.typeahead_TryStatus {
		return C.typeahead_try_Session_tick(&s.state.heap, &s.state.session, at, &s.state.step)
	})
}

// report is the path of every event. call makes the library's call, and stepOf then finds the step
// in its result, or why the event was refused.
func (s *Session) report(
	now time.Time,
	stepOf func(*C.State) (*C.typeahead_Step, error),
	call func(at C.typeahead_Duration) C.typeahead_TryStatus,
) (Step, error) {
	s.mutex.Lock()
	defer s.mutex.Unlock()
	if s.state == nil {
		return Step{}, ErrClosed
	}
	if s.origin == nil {
		s.origin = &now
	}

	runtime.LockOSThread() // For stopError.
	defer runtime.UnlockOSThread()
	if call(cDuration(now.Sub(*s.origin))) != C.typeahead_RETURNED {
		return Step{}, s.closeAfterStop()
	}
	raw, refusal := stepOf(s.state)
	if refusal != nil {
		return Step{}, refusal
	}
	step := goStep(raw, *s.origin)
	if C.typeahead_try_drop_Step(&s.state.heap, raw) != C.typeahead_RETURNED {
		return step, s.closeAfterStop()
	}
	return step, nil
}

// plainStep is for the events that are never refused.
func plainStep(state *C.State) (*C.typeahead_Step, error) { return &state.step, nil }

func arrowStep(state *C.State) (*C.typeahead_Step, error) {
	if state.arrow.kind != C.typeahead_StepOrUnknownList_ok {
		return nil, ErrUnknownList
	}
	return (*C.typeahead_Step)(unsafe.Pointer(&state.arrow.anon0)), nil
}

func tapStep(state *C.State) (*C.typeahead_Step, error) {
	value := unsafe.Pointer(&state.tap.anon0)
	if state.tap.kind == C.typeahead_StepOrUnknownListOrUnknownRow_ok {
		return (*C.typeahead_Step)(value), nil
	}
	if (*C.typeahead_UnknownListOrUnknownRow)(value).kind == C.typeahead_UnknownListOrUnknownRow_UnknownRow {
		return nil, ErrUnknownRow
	}
	return nil, ErrUnknownList
}

// stopError says why a call of the library stopped. The thread keeps that, so the goroutine has to
// have been locked to its thread since before the call.
func stopError() error { return fmt.Errorf("typeahead: %s", C.GoString(C.typeahead_stopped())) }

// A call that stops loses the whole heap, so that closes the Session.
func (s *Session) closeAfterStop() error {
	defer s.free()
	return stopError()
}

func (s *Session) free() {
	if s.state != nil {
		C.typeahead_free_heap(&s.state.heap)
		C.free(unsafe.Pointer(s.state))
		s.state = nil
	}
}
