// Has cgo compile the C that comes with the library.
#include "lib/trips_rt.c"
#include "lib/trips_try.c"
