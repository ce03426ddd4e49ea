// Package typeahead makes the decisions behind a search-as-you-type box. Report each event to a
// Session, and do what the Step that comes back says.
//
// The decisions are made by the Stet library in lib/. This package only carries values to and fro.
package typeahead

// #cgo LDFLAGS: ${SRCDIR}/lib/libtypeahead.a
// #include <stdlib.h>
// #include "library.h"
//
// typedef struct {
//   typeahead_Heap heap;
//   typeahead_Session session;
//   typeahead_StepOrUnknownList result;
// } State;
import "C"

import (
	_ "embed"
	"errors"
	"fmt"
	"runtime"
	"sync"
	"time"
	"unicode/utf8"
	"unsafe"
)

// Go's build cache ignores an archive in LDFLAGS, but notices when an embedded file changes.
//
//go:embed lib/libtypeahead.a
var _ string

// After one of these errors, the Session is as it was before the call.
var (
	ErrInvalidText = errors.New("typeahead: text isn't valid UTF-8")
	ErrUnknownList = errors.New("typeahead: that list was never drawn, or was replaced too long ago")
	ErrClosed      = errors.New("typeahead: the session is closed")
)

// A Session is one traveler's search box. Any goroutine may call it, but its Steps have to be
// carried out in order, so it's simplest to drive it from one.
type Session struct {
	mutex  sync.Mutex
	state  *C.State   // In C's memory, since the library keeps pointers to it. It's nil once closed.
	origin *time.Time // The time of the first event, from which the library counts.
}

// DefaultSettings suit a list of destinations.
func DefaultSettings() Settings { return goSettings(C.typeahead_default_settings()) }

// NewSession returns a Session whose box is empty. Close it when the connection ends.
func NewSession(settings Settings) (*Session, error) {
	s := &Session{state: (*C.State)(C.calloc(1, C.sizeof_State))}
	if s.state == nil {
		return nil, errors.New("typeahead: out of memory")
	}
	limits := cSettings(settings)
	err := s.try(func() C.typeahead_TryStatus {
		return C.typeahead_try_Session_new(&s.state.heap, &limits, &s.state.session)
	})
	if err != nil {
		return nil, err
	}
	return s, nil
}

// Close frees the Session's memory, which isn't garbage-collected. It may be called again.
func (s *Session) Close() {
	s.mutex.Lock()
	defer s.mutex.Unlock()
	s.free()
}

// SetText reports that the traveler has edited the box, which now holds text.
func (s *Session) SetText(text string, now time.Time) (Step, error) {
	if !utf8.ValidString(text) {
		return Step{}, ErrInvalidText
	}
	return s.report(now, func(at C.typeahead_Duration, step *C.typeahead_Step) C.typeahead_TryStatus {
		return C.typeahead_try_Session_set_text(&s.state.heap, &s.state.session, cStr(text), at, step)
	})
}

// Arrow reports an arrow key. seen is the List of the View that was on the page when it was
// pressed, which may not be the last one that was sent there.
func (s *Session) Arrow(direction Direction, seen int64, now time.Time) (Step, error) {
	return s.report(now, func(at C.typeahead_Duration, _ *C.typeahead_Step) C.typeahead_TryStatus {
		return C.typeahead_try_Session_arrow(
			&s.state.heap, &s.state.session, cDirection(direction), C.int64_t(seen), at, &s.state.result)
	})
}

// Enter reports the Enter key. Its Outcome is in this Step, or a later one if the answer is still
// to come. An edit or a highlight before then calls it off.
func (s *Session) Enter(now time.Time) (Step, error) {
	return s.report(now, func(at C.typeahead_Duration, step *C.typeahead_Step) C.typeahead_TryStatus {
		return C.typeahead_try_Session_enter(&s.state.heap, &s.state.session, at, step)
	})
}

// Reply reports the server's answer to the Request with that id.
func (s *Session) Reply(id int64, found Found, now time.Time) (Step, error) {
	var pinner runtime.Pinner
	defer pinner.Unpin()
	answer, err := cFound(found, &pinner)
	if err != nil {
		return Step{}, err
	}
	return s.report(now, func(at C.typeahead_Duration, step *C.typeahead_Step) C.typeahead_TryStatus {
		return C.typeahead_try_Session_reply(&s.state.heap, &s.state.session, C.int64_t(id), &answer, at, step)
	})
}

// RequestFailed reports that the Request with that id has ended without an answer.
func (s *Session) RequestFailed(id int64, now time.Time) (Step, error) {
	return s.report(now, func(at C.typeahead_Duration, step *C.typeahead_Step) C.typeahead_TryStatus {
		return C.typeahead_try_Session_request_failed(&s.state.heap, &s.state.session, C.int64_t(id), at, step)
	})
}

// Tick reports that time has passed. Call it at the last Step's WakeAt, or simply every so often.
func (s *Session) Tick(now time.Time) (Step, error) {
	return s.report(now, func(at C.typeahead_Duration, step *C.typeahead_Step) C.typeahead_TryStatus {
		return C.typeahead_try_Session_tick(&s.state.heap, &s.state.session, at, step)
	})
}

// An event is a call of the library that fills in a step.
type event func(at C.typeahead_Duration, step *C.typeahead_Step) C.typeahead_TryStatus

func (s *Session) report(now time.Time, call event) (Step, error) {
	s.mutex.Lock()
	defer s.mutex.Unlock()
	if s.state == nil {
		return Step{}, ErrClosed
	}
	if s.origin == nil {
		s.origin = &now
	}

	// The result stays in C's memory. The parts that are absent hold leftover bytes, which Go's
	// runtime would take for pointers. Only Arrow can fail, so the other events just fill in the step.
	result := &s.state.result
	result.kind = C.typeahead_StepOrUnknownList_ok
	raw := (*C.typeahead_Step)(unsafe.Pointer(&result.anon0))

	at := cDuration(now.Sub(*s.origin))
	if err := s.try(func() C.typeahead_TryStatus { return call(at, raw) }); err != nil {
		return Step{}, err
	}
	if result.kind != C.typeahead_StepOrUnknownList_ok {
		return Step{}, ErrUnknownList
	}
	step := goStep(raw, *s.origin)
	return step, s.try(func() C.typeahead_TryStatus { return C.typeahead_try_drop_Step(&s.state.heap, raw) })
}

// try makes a call of the library. One that stops loses the whole heap, so that closes the Session.
func (s *Session) try(call func() C.typeahead_TryStatus) error {
	// The reason for a stop is kept by the thread.
	runtime.LockOSThread()
	defer runtime.UnlockOSThread()
	if call() == C.typeahead_RETURNED {
		return nil
	}
	defer s.free()
	return fmt.Errorf("typeahead: %s", C.GoString(C.typeahead_stopped()))
}

func (s *Session) free() {
	if s.state != nil {
		C.typeahead_free_heap(&s.state.heap)
		C.free(unsafe.Pointer(s.state))
		s.state = nil
	}
}
