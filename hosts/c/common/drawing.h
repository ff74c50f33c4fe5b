// Random choices for the programs that draw their shows. The same seed gives the same ones.
#ifndef DRAWING_H
#define DRAWING_H

#include "synthetic.h"

static uint64_t seed;

static inline size_t below(size_t limit) { return (size_t)((next_noise(&seed) + 1) / 2 * (double)limit); }

#endif
