package main

import (
	"strings"
	"testing"
	"testing/synctest"
)

// expectEndings runs each script on a simulated clock. What it prints has to end with that text,
// apart from the tabs.
func expectEndings(t *testing.T, endings map[string]string) {
	for script, ending := range endings {
		synctest.Test(t, func(t *testing.T) {
			var out strings.Builder
			if err := run(strings.Fields(script), &out); err != nil {
				t.Fatal(err)
			}
			if !strings.HasSuffix(out.String(), strings.ReplaceAll(ending, "\t", "")+"\n") {
				t.Errorf("%s printed\n%s", script, &out)
			}
		})
	}
}

func TestScripts(t *testing.T) {
	expectEndings(t, map[string]string{
		"par :wait :wait m": `
			  880 ms  reply for "pa", with 3 of 3
			  880 ms    draw [Paris, Parma] complete
			 1390 ms  type "parm"
			 1390 ms    draw [Parma] complete`,
		"santo :enter": `
			  650 ms  enter
			  650 ms    send "santo"
			  880 ms  reply for "sa", with 4 of 10
			  950 ms  reply for "santo", with 1 of 1
			  950 ms    draw [] idle
			  950 ms    best match: Santorini`,
		"san :wait :wait t :up :wait :enter": `
			 1520 ms  up
			 1520 ms    draw [Santiago, >Santorini<] provisional
			 1722 ms    send "sant"
			 2097 ms  reply for "sant", with 4 of 4
			 2150 ms  enter
			 2150 ms    draw [] idle
			 2150 ms    selected: Santorini`,
		"xyz :back :enter": `
			  880 ms  reply for "xy", with 0 of 0
			  880 ms    draw [] idle
			  880 ms    as typed: xy`,
		"pa :wait :wait :touch :leave :tap1": `
			 1260 ms  touch
			 1390 ms  leave
			 1390 ms    draw [] idle
			 1520 ms  tap row 1
			 1520 ms    selected: Palma`,
		"pa :wait :wait :tap3 :tap2": `
			 1260 ms  tap row 3
			 1390 ms  tap row 2
			 1390 ms    draw [] idle
			 1390 ms    selected: Parma`,
		"san :wait :wait t :hover": `
			 1520 ms  hover
			 1722 ms    send "sant"
			 2097 ms  reply for "sant", with 4 of 4
			 2520 ms    draw [Santiago, Santorini, Santa Fe, Santander] complete`,
		"pa :wait :wait :escape :focus :escape :enter": `
			 1260 ms  escape
			 1260 ms    draw [] idle
			 1390 ms  focus
			 1390 ms    draw [Paris, Palma, Parma] complete
			 1520 ms  escape
			 1520 ms    draw [] idle
			 1650 ms  enter
			 1650 ms    as typed: pa`,
		"pa :enter :leave": `
			  260 ms  enter
			  390 ms  leave
			  880 ms  reply for "pa", with 3 of 3
			  880 ms    draw [] idle
			  880 ms    best match: Paris`,
	})
}

func TestPunctuationAndAccentsLoseNoPlace(t *testing.T) {
	expectEndings(t, map[string]string{
		"san-j :wait :wait :enter":             "best match: San Juan",
		"sá :wait :wait :back an :wait :enter": "best match: San Francisco",
	})
}
