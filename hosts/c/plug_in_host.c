// Tests that a plug-in's audio threads never reach the system's allocator, even by way of the dynamic
// linker, which reverb_use_allocator doesn't see. Its arguments are the files of some copies of plug_in.c.
#include <dlfcn.h>
#include <pthread.h>
#include <stdio.h>
#include <stdlib.h>
#include "plug_in.h"

#define EXPECT(condition) \
  do { \
    if (!(condition)) { \
      fprintf(stderr, "%s:%d: failed: %s\n", __FILE__, __LINE__, #condition); \
      exit(1); \
    } \
  } while (0)

// These take the place of glibc's, for the whole process.
static _Thread_local size_t allocator_calls;
void *__libc_malloc(size_t), *__libc_calloc(size_t, size_t), *__libc_realloc(void *, size_t), __libc_free(void *);
void *malloc(size_t size) { return allocator_calls++, __libc_malloc(size); }
void *calloc(size_t count, size_t size) { return allocator_calls++, __libc_calloc(count, size); }
void *realloc(void *block, size_t size) { return allocator_calls++, __libc_realloc(block, size); }
void free(void *block) { allocator_calls++, __libc_free(block); }

static const PlugIn *load(const char *file) {
  void *library = dlopen(file, RTLD_LAZY);
  EXPECT(library);
  return dlsym(library, "plug_in");
}

static void *run_audio_thread(void *argument) {
  const PlugIn *plug_in = argument;
  plug_in->prepare_thread();
  allocator_calls = 0;
  plug_in->play();
  EXPECT(allocator_calls == 0);
  return NULL;
}

int main(int argc, char **argv) {
  EXPECT(argc > 2);
  load(argv[1]);
  const PlugIn *plug_in = load(argv[2]);
  allocator_calls = 0;
  plug_in->start(WITH_HEAP);
  EXPECT(allocator_calls > 0);

  for (int turn = 0; turn < 2; turn++) {
    pthread_t thread;
    EXPECT(pthread_create(&thread, NULL, run_audio_thread, (void *)plug_in) == 0 && pthread_join(thread, NULL) == 0);
  }

  puts("The plug-in's tests passed.");
}
