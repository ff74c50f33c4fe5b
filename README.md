# reverb

This is a convolution reverb for a live mixer written in C. The mixer hands it audio a block at a time, and gets back the reverberation, with no delay and none of the dry signal. It can move a singer from a bedroom to a cathedral in the middle of a note without a click, within a budget of work for each block.

- A **room** is a recorded impulse response. The mixer loads its rooms into a `Setup` before the show.
- A **performer** is one channel of audio, played by a `Reverb`. Stereo takes two.
- A **cue** sends a performer to another room over a given number of samples. An **ordinary cue** moves all that can be heard. A **ring-out** is a cue that lets what was already sung die away in the old room.
- A **period** is as many whole blocks as fit in 1,024 samples, and at least one. Changes start only between periods.

## Try it
Save this as example.c in the project's folder.

```c
#include <stdio.h>
#include "reverb.h"

int main(void) {
  static const float bedroom[] = {0.5f}, cathedral[48000] = {0.25f, [47999] = 0.1f};

  // Before the show, give the block size and the budget, load the rooms, and start in one of them.
  reverb_SetupOrRefusal setup = reverb_Setup_new(64, 150000);
  if (setup.kind != reverb_SetupOrRefusal_ok) return 1;
  reverb_IntOrRefusal small = reverb_Setup_load(&setup.ok, (reverb_F32Slice){bedroom, 1});
  reverb_IntOrRefusal large = reverb_Setup_load(&setup.ok, (reverb_F32Slice){cathedral, 48000});
  if (small.kind != reverb_IntOrRefusal_ok || large.kind != reverb_IntOrRefusal_ok) return 1;
  reverb_ReverbOrRefusal singer = reverb_Setup_start(&setup.ok, small.ok);
  if (singer.kind != reverb_ReverbOrRefusal_ok) return 1;
  reverb_drop_Setup(&setup.ok);

  // The rest belongs on the audio thread, which this prepares before the show.
  reverb_TRY(NULL, 0);

  // Change rooms over 2,048 samples, and play a click in each block.
  if (reverb_Reverb_cue(&singer.ok, large.ok, 2048).kind != reverb_IntOrRefusal_ok) return 1;
  for (int count = 0; count <= 48; count++) {
    float block[64] = {1};
    reverb_PlayedOrRefusal played = reverb_Reverb_process(&singer.ok, (reverb_MutableF32Slice){block, 64});
    if (played.kind != reverb_PlayedOrRefusal_ok) return 1;
    if (count % 48 == 0) printf("%.2f\n", block[0]);
  }

  // After the show, free the performer.
  reverb_drop_Reverb(&singer.ok);
}
```

Then build the library and the example, and run it. It prints 0.50 from the bedroom, and then 0.25 from the cathedral.

    stet release reverb.stet --lib c -o dist/c
    cc -O2 -iquote dist/c example.c dist/c/libreverb.a -pthread -lm -Wl,-z,now -o dist/example
    dist/example

dist/c/reverb.h describes each call. A result has a `kind`, and then either `ok` or the reason in `failed`. A call that's refused changes nothing. For a fuller example that writes a WAV file, see hosts/c/example/mixer.c.

## What the mixer must do
1. **Ship a release.** Only a release proves that the audio thread's calls return, and a plain `stet build` doesn't.
2. **Link with `-Wl,-z,now`,** or a first call may run the dynamic linker on the audio thread.
3. **Call only `process`, `cue` and `ring_out` on the audio thread.** Leave them 128 KB of stack, and touch it before the show so that it's paged in.
4. **Run `reverb_TRY(NULL, 0);` once on each audio thread** before the show, from the program or plug-in that holds the library. Otherwise a plug-in's first call may reach `malloc`.
5. **Use each performer from one thread at a time,** so hand the operator's cues to the audio thread. Load and trim only while nothing else is using the Setup.
6. **Start performers with `reverb_Setup_start`** unless they'll all play on one thread. Each then has its own copy of the rooms, and can play on any thread, even during a trim. `reverb_Setup_start_sharing` saves that copy, but the Setup and its sharing performers must never be used on two threads at once, even to start or drop one. Either kind may outlive the Setup.
7. **Give a heap one call at a time.** If you pass one to `reverb_TRY`, both kinds of performer use their Setup's. For separate threads, use no heap, or a Setup and a heap for each.
8. **Resend a cue only with exactly the same length.** Any other length starts a new change. A stream of those all but stops an ordinary change, and a ring-out that's resent that way can lose its tail.

## Rooms and blocks
A block may have from 1 to 2^20 samples. A NaN, an infinity or a sample beyond 2^32 is played as silence and counted in `silenced`, and a room that has one is refused. A room is also refused if any series of cues could break the budget.

A room is refused with `cancels_room` if its correlation with another is below -0.75, since a change between them would drop out. The correlation is the sum of the products of their samples, over the square root of the product of their sums of squares, or 0 if either is silent. Negate the room's samples and load it again. If it then cancels a different room, reverse that one too, or cut off the direct sound.

`reverb_Setup_trim` **trims** a room, as if its loaded samples had been multiplied by a factor from -16 to 16. That replaces its last trim, and costs nothing while playing. A performer keeps the rooms and trims that they were started with, so start them again to hear it. A trim that would make two rooms cancel is refused. To reverse two rooms that are alike, trim the first by 0, reverse the second, and then reverse the first.

## Cues
A length under 512 samples is stretched to 512. A cue waits for up to two periods, or one block if blocks are longer than 512, and its answer gives the exact wait. It replaces any cue that would start with it. A **repeat** has the kind, room and stretched length of the last accepted cue. It changes nothing, and gets that cue's answer with what's left of its wait.

Choose `reverb_Reverb_cue` during a held note, or when the old room has to go. The new room comes in with its whole tail already ringing.

Choose `reverb_Reverb_ring_out` between phrases. The new room's share of the input rises from 0 to 1, and earlier tails carry on. The old sound needs a **place**, and `reverb_Setup_with_places` gives each performer from 0 to 4, where `reverb_Setup_new` gives none. A place is held for the ring-out's length plus the longest room's. If none will be free, the ring-out becomes an ordinary cue, and its answer's `rings_out` is false.

## Choose a budget
A unit of work is about one complex multiply-add. `reverb_Setup_peak_work` gives the budget that each performer needs for the loaded rooms. A second room can triple it, since rooms overlap, and each place then adds about the whole budget again. Two or twelve ten-second rooms need 96,764 in blocks of 64.

Run the benchmark with your block size, on the show's machine while that's quiet. It takes about 15 s and 0.5 GB.

    cc -O2 -iquote dist/c hosts/c/bench/bench.c dist/c/libreverb.a -pthread -lm -Wl,-z,now -o dist/bench
    dist/bench 64

It ends with a figure, as in "For blocks of 64, plan on 2.4 ns a unit."

1. Take the time in each block that the audio thread can spare for reverberation. Leave a margin for the system, which took up to 30 µs just to wake the thread.
2. Divide it among the performers on that thread, since their hardest blocks can come together.
3. Divide each one's nanoseconds by the figure, and round down.

So with 1,000 µs for four performers, each has a budget of 250,000 / 2.4 = 104,166. Don't plan by a mean, since work comes in bursts. Choose again for each version of the library, since the work that's counted may change.

## Limits
- **An ordinary change can dip.** Uninterrupted and from a steady room, it keeps white noise within 6.1 dB of the quieter room. But a pure tone can vanish if the rooms return it in opposite phase, and a sung note dipped by 2 dB typically and 8 at worst. A mix of three rooms, which an interruption leaves, can cancel too. An interruption also leaves a faint tick, and a direct sound that rooms have in common swells (see NOTES.md).
- **A ring-out can dip without limit,** since the new room fills from empty. Noise dips by this much on the way into an equally loud ten-second room:

  | From | Over 512 samples | 0.1 s | 1 s | 4 s |
  |-|-:|-:|-:|-:|
  | A room with no tail | 24 dB | 15 dB | 7.5 dB | 5 dB |
  | A 0.3 s bedroom | 9 dB | 9.5 dB | 7 dB | 5 dB |
  | A 2 s hall | 3.5 dB | 3.5 dB | 5 dB | 4 dB |

- **Rounding noise,** some 130 dB down, can last for 16,384 samples after a tail, or 16 blocks if that's longer. The output is then exactly silent. A tail ends when the last sound that came in reaches the end of the longest room that can be heard.
- **Memory.** Each copy of a room takes about 8 bytes a sample, and a room that's over 120 dB down takes 16. A trim other than 1 makes another copy, and an old one lasts as long as its sharing performers. Each performer, and each of their places, also takes 9 bytes for each sample of the longest room, or 18 if three are about that long. These can double if the block size isn't a power of two. Running out of memory aborts the process, unless the call is made in `reverb_TRY`.
- **Loading** takes time with the square of the number of rooms. A hundred two-second rooms took 0.9 s.
- **Playing** is far slower on a processor without fused multiply-adds. It can be a tenth slower in memory that `malloc` has used before, and take twice as long if both the input and a room are nearly 300 dB down.

## What's proved
These hold for every input and any series of calls, and `stet prove --list-claims` has their exact words. The compiler, its runtime and the mixer's duties are trusted. Only the audio thread's calls are proved to return, and the rules for the others hold whenever they do.

- **The audio thread.** Its calls never panic, allocate or free. They refuse only a block of the wrong size, an unknown room or a negative length, and then change nothing. Bad samples are counted, and never reach a convolution.
- **The budget.** A block's counted work is never over the budget or `peak_work`. The count covers each piece of a spectrum that's really transformed or multiplied, and the rest of it is taken as the code reports it.
- **Rooms and trims.** They're refused for just the reasons above, or for an unknown room, going by the correlation that the library works out. A performer gets the transforms of the samples that were loaded, times the room's trim. A trim changes no other room, nor the budget that's needed, and a trim of 1 restores the room exactly. Both kinds of performer sound the same and count the same work.
- **Repeats.** They change nothing, and get the answer above.
- **Ordinary changes,** while no place is held. A change starts when its answer says, unless it's replaced or its room is already steady, and ends in that room after exactly its length. Its two scheduled gains keep the power at 1, given how much of the new room the old sound already has. They move by less than 0.009 a sample, with no jump at an interruption. Each sample is mixed within 0.00003 of those gains. From a steady room, they keep to the 6.1 dB for two sounds whose correlation is allowed and whose loudness is within 400 dB.
- **Ring-outs.** One becomes an ordinary cue only if it's found to need a place and none will be free, and its answer says so. One that's promised a place gets it, unless it's replaced. A place is free from the first period that starts once its time, or a later place's, is up. The scheduled share moves by less than 0.0031 a sample.

## What's only tested or measured
- **The sound itself is only tested.** Steady rooms, changes, ring-outs and trims are compared with plain convolution, including in a random show at every block size up to 1,100. Clicks, ticks, dips, overflow and the silence after a tail are tested too.
- **Some of what feeds the proofs is only tested.** That covers working out a correlation, finding whether a ring-out needs a place, ordinary changes while a place is held, and trimming a room that's over 120 dB down, which goes by a louder copy.
- **It's only tested that no room is turned down needlessly,** since some series of cues reaches `peak_work`, and that fewer or shorter rooms never need more.
- **Hosting is only tested.** That covers which memory performers share, playing on several threads, the stack, paging, and that a prepared thread never reaches glibc's allocator. So is the absence of panics in the calls that come before the show.
- **Times and the sizes in memory are only measured,** on one Xeon at 48 kHz. The benchmark's figure is the slowest of 18 shows, and a show that stays in the cache may take a fifth as long.

## Work on it
reverb.stet has the C interface, and NOTES.md has the rules that must hold. src/layout.stet cuts a room into partitions, and src/convolver.stet convolves those of one size. src/lane.stet plays them through the changes that src/fader.stet schedules, and src/lanes.stet adds a lane for each ring-out.

Run `stet prove`, and then `stet test --scripts`. That runs the Stet tests in tests/ and src/, and the C tests in hosts/c/tests, on the release. The scripts in slow/ hold the benchmark's figure against other shows, and time trimmed rooms against untrimmed ones. Run those on a quiet machine.
