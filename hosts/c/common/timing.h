// The clock, and the length of the library's period.
#ifndef TIMING_H
#define TIMING_H

#include <stddef.h>
#include <time.h>

static inline double microseconds(void) {
  struct timespec now;
  clock_gettime(CLOCK_MONOTONIC, &now);
  return (double)now.tv_sec * 1e6 + (double)now.tv_nsec / 1e3;
}

// A period is as many blocks as fit in 1,024 samples, and at least one.
static inline size_t blocks_per_period(size_t block_size) { return block_size > 1024 ? 1 : 1024 / block_size; }

#endif
