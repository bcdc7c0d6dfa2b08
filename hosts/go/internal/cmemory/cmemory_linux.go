// Package cmemory lets tests see C's memory, which Go's own statistics leave out. It is a package
// because a test file can't use cgo. It needs glibc 2.33 or later.
package cmemory

// #include <malloc.h>
// #include <stdlib.h>
import "C"

// InUse returns how many bytes malloc has handed out, on all threads, and not had back.
func InUse() int {
	info := C.mallinfo2()
	return int(info.uordblks + info.hblkhd)
}

// Leak allocates a block and loses it.
func Leak(size int) { C.malloc(C.size_t(size)) }
