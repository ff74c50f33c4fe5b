// What plug_in.c offers to its host.
#ifndef PLUG_IN_H
#define PLUG_IN_H

#include <stdbool.h>

// How the plug-in makes each call of the library: directly, or in reverb_TRY.
typedef enum { PLAIN, WITHOUT_HEAP, WITH_HEAP, WAYS_TO_CALL } Calls;

typedef struct {
  void (*start)(Calls calls, bool is_whole_show);
  void (*prepare_thread)(void);
  void (*play)(void);
} PlugIn;

#endif
