// Tests that a plug-in's audio threads never reach the system's allocator, even by way of the dynamic
// linker, which reverb_use_allocator doesn't see. Its arguments are the files of some copies of plug_in.c.
// With none, it plays the one that's linked into it.
#include <dlfcn.h>
#include <fenv.h>
#include <pthread.h>
#include <stdio.h>
#include <stdlib.h>
#include <sys/wait.h>
#include <unistd.h>
#include "../common/expect.h"
#include "plug_in.h"

// These take the place of glibc's, for the whole process.
static _Thread_local size_t allocator_calls;
void *__libc_malloc(size_t), *__libc_calloc(size_t, size_t), *__libc_realloc(void *, size_t), __libc_free(void *);
void *malloc(size_t size) { return allocator_calls++, __libc_malloc(size); }
void *calloc(size_t count, size_t size) { return allocator_calls++, __libc_calloc(count, size); }
void *realloc(void *block, size_t size) { return allocator_calls++, __libc_realloc(block, size); }
void free(void *block) { allocator_calls++, __libc_free(block); }

// With no file, this gives the program's own.
static const PlugIn *load(const char *file) {
  void *library = dlopen(file, RTLD_LAZY);
  EXPECT(library);
  return dlsym(library, "plug_in");
}

// The host loads some copies before the plug-in, and some more once the audio thread has been prepared.
typedef struct { int earlier, later; Calls calls; bool is_whole_show; } Case;

static Case current;
static char **files;
static const PlugIn *loaded;
static pthread_barrier_t turn;

static void load_copies(int count) {
  while (count-- > 0) load(*files++);
}

static void *run_audio_thread(void *unused) {
  // The library has to switch from the host's floating-point mode for each call.
  if (current.is_whole_show) EXPECT(fesetround(FE_TOWARDZERO) == 0);
  pthread_barrier_wait(&turn);
  loaded->prepare_thread();
  pthread_barrier_wait(&turn);
  pthread_barrier_wait(&turn);
  allocator_calls = 0;
  loaded->play();
  EXPECT(allocator_calls == 0);
  return unused;
}

// The first audio thread is older than the plug-in, and the other two are new.
static void run_case(void) {
  EXPECT(pthread_barrier_init(&turn, NULL, 2) == 0);
  for (int each = 0; each < 3; each++) {
    pthread_t thread;
    EXPECT(pthread_create(&thread, NULL, run_audio_thread, NULL) == 0);
    if (each == 0) {
      load_copies(current.earlier);
      loaded = load(*files++);
      allocator_calls = 0;
      loaded->start(current.calls, current.is_whole_show);
      EXPECT(allocator_calls > 0);
    }

    pthread_barrier_wait(&turn);
    pthread_barrier_wait(&turn);
    if (each == 1) load_copies(current.later);
    pthread_barrier_wait(&turn);
    EXPECT(pthread_join(thread, NULL) == 0);
  }
}

// Each case has a process of its own, since a loaded copy changes how the next one is loaded.
static bool passes(Case given) {
  pid_t child = fork();
  if (child == 0) current = given, run_case(), exit(0);
  int status;
  EXPECT(child > 0 && waitpid(child, &status, 0) == child);
  if (status != 0)
    fprintf(stderr, "That was with %d copies before and %d after, calls of kind %d, and %s.\n", given.earlier, given.later,
            given.calls, given.is_whole_show ? "a whole show" : "three blocks");
  return status == 0;
}

int main(int argc, char **argv) {
  files = argv + 1;
  int failures = 0;

  // With 20 more, glibc has to enlarge its table of each thread's data.
  const int earlier[] = {0, 1, 20}, later[] = {0, 20};
  for (int before = 0; before < 3; before++)
    for (int after = 0; after < 2; after++) {
      if (argc == 1 && before + after > 0) continue;
      EXPECT(argc == 1 || earlier[before] + 1 + later[after] < argc);
      for (Calls calls = 0; calls < WAYS_TO_CALL; calls++)
        for (int is_whole_show = 0; is_whole_show < 2; is_whole_show++)
          failures += !passes((Case){earlier[before], later[after], calls, is_whole_show});
    }

  EXPECT(failures == 0);
  puts("No audio thread reached the allocator.");
}
