#include "lib/typeahead_rt.c"
#include "lib/typeahead_try.c"
