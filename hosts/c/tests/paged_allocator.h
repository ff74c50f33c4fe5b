// An allocator that gives each of the library's blocks fresh pages of its own, so that a test can measure and
// protect them. It takes the runtime's C file.
#ifndef PAGED_ALLOCATOR_H
#define PAGED_ALLOCATOR_H

#include <pthread.h>
#include <string.h>
#include <sys/mman.h>
#include "../common/expect.h"
#include "reverb.h"

// The blocks that are in use. Each is labeled with the owner that its thread was working for.
typedef enum { NOBODY, SETUP, PERFORMER, OTHER_SHOW } Owner;
typedef struct { void *start; size_t size; Owner owner; } Block;
static Block blocks[8192];
static size_t block_count;
static pthread_mutex_t blocks_lock = PTHREAD_MUTEX_INITIALIZER;
static _Thread_local Owner owner;

static void *allocate(size_t size) {
  void *start = mmap(NULL, size + 1, PROT_READ | PROT_WRITE, MAP_PRIVATE | MAP_ANONYMOUS, -1, 0);
  pthread_mutex_lock(&blocks_lock);
  EXPECT(start != MAP_FAILED && block_count < sizeof blocks / sizeof *blocks);
  blocks[block_count++] = (Block){start, size, owner};
  pthread_mutex_unlock(&blocks_lock);
  return start;
}

// This fails if the block has already been freed.
static Block forget(void *start) {
  pthread_mutex_lock(&blocks_lock);
  size_t at = 0;
  while (at < block_count && blocks[at].start != start) at++;
  EXPECT(at < block_count);
  Block block = blocks[at];
  blocks[at] = blocks[--block_count];
  pthread_mutex_unlock(&blocks_lock);
  return block;
}

static void release(void *start) {
  if (start) EXPECT(munmap(start, forget(start).size + 1) == 0);
}

static void *resize(void *start, size_t size) {
  if (!start) return allocate(size);
  Block old = forget(start);
  void *moved = memcpy(allocate(size), start, old.size < size ? old.size : size);
  EXPECT(munmap(start, old.size + 1) == 0);
  return moved;
}

static inline void use_paged_allocator(void) {
  static const reverb_Allocator paged = {allocate, allocate, resize, release};
  reverb_use_allocator(&paged);
}

// How many bytes the owner has.
static inline size_t size_of(Owner whose) {
  size_t size = 0;
  for (Block *block = blocks; block < blocks + block_count; block++)
    if (block->owner == whose) size += block->size;
  return size;
}

static inline void protect(Owner whose, int access) {
  for (Block *block = blocks; block < blocks + block_count; block++)
    if (block->owner == whose) EXPECT(mprotect(block->start, block->size + 1, access) == 0);
}

#endif
