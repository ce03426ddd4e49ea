#include "lib/typeahead.h"

// The header defines each of these as a macro for itself, which cgo takes for a second definition.
#undef typeahead_Str
#undef typeahead_Text
#undef typeahead_PlaceList
