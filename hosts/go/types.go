package typeahead

import "time"

// Settings are a Session's limits. Each has to be positive, so start from DefaultSettings.
type Settings struct {
	MinLetters     int           // Text with fewer letters is only searched for on Enter.
	MaxTextBytes   int           // Longer text is never searched for.
	MaxRows        int           // How many suggestions are shown.
	MaxPlaces      int           // The most places that are kept from one reply. A longer one counts as cut short.
	RequestTimeout time.Duration // A request that takes longer is canceled, and counts as failed.
	EnterTimeout   time.Duration // How long Enter waits for an answer.
}

// A Place is a destination, as the server gives it.
type Place struct {
	ID       string
	Label    string // What the traveler sees. Up to its first comma or bracket (see README.md), it's the place's name.
	Keywords string // Any other words by which the server finds it, such as "München MUC".
}

// Found is the server's answer to a Request.
type Found struct {
	Places []Place // The best match first.

	// Complete promises that these are all the matches, so that longer text needs no request.
	// Leave it false if the server hit a limit, ran out of time, or matches loosely.
	Complete bool
}

// A Step is what the gateway should do after an event. Any of its fields may be empty.
type Step struct {
	Cancel  []int64  // Requests whose replies are no longer wanted. One may still be reported.
	Send    *Request // A search to run.
	Redraw  *View    // What the page should now show.
	Outcome *Outcome // What Enter or a tap meant.

	// WakeAt is when to call Tick. It replaces the time in any earlier Step, and is zero if no
	// tick is needed.
	WakeAt time.Time
}

// A Request is a search to run. Report how it ends with Reply or RequestFailed.
type Request struct {
	ID   int64
	Text string // As it was typed.
}

// A View is a list of suggestions to draw.
type View struct {
	List      int64 // The page sends this back with each arrow key or tap. It starts with list 0.
	Rows      []Place
	Status    Status
	Highlight int // A position in Rows, or NoHighlight.
}

// NoHighlight is a View's Highlight while the traveler is in the text box.
const NoHighlight = -1

// A Status says what a View's rows amount to.
type Status string

const (
	Idle        Status = "idle"        // Nothing is being searched for.
	Provisional Status = "provisional" // They're guesses, from answers for other text.
	Complete    Status = "complete"    // They're all the matches that there are.
	Partial     Status = "partial"     // They're the first matches, and there may be others.
	Failed      Status = "failed"      // The request failed or timed out. Any rows are guesses.
)

// An Outcome is what Enter or a tap turned out to mean.
type Outcome struct {
	Kind  OutcomeKind
	Place Place  // For Selected and BestMatch.
	Text  string // For AsTyped.
}

// An OutcomeKind says how an Outcome was reached.
type OutcomeKind string

const (
	Selected  OutcomeKind = "selected"   // The row that was highlighted or tapped.
	BestMatch OutcomeKind = "best match" // The top row of the text's own answer.
	AsTyped   OutcomeKind = "as typed"   // Nothing matched, no answer came in time, or the list was dismissed.
)

// A Direction is an arrow key.
type Direction bool

const (
	Up   Direction = false
	Down Direction = true
)
