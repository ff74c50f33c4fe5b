// What plug_in.c offers to its host.
#ifndef PLUG_IN_H
#define PLUG_IN_H

// How the plug-in makes each call of the library: directly, or in reverb_TRY.
typedef enum { PLAIN, WITHOUT_HEAP, WITH_HEAP } Calls;

typedef struct {
  void (*start)(Calls calls);
  void (*prepare_thread)(void);
  void (*play)(void);
} PlugIn;

#endif
