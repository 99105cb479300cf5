// Has cgo compile the C that is generated with the library.
#include "lib/deadlock_rt.c"
#include "lib/deadlock_try.c"
