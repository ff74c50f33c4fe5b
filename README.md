# reverb

A convolution reverb for a live mixer written in C. It moves a performer from one room's sound to another's without a click, even when one cue interrupts another, and can let the old room ring out. Each room's level can be trimmed. It turns down any room that could take a block over the mixer's budget, or would cancel another.

## Try it
This builds the library and a small mixer. The mixer holds a note while it's moved from a bedroom toward a hall and then into a cathedral, which is left to ring out under a last note in the bedroom. It writes what you'd hear.

    stet release reverb.stet --lib c -o dist/c
    cc -O2 -iquote dist/c hosts/c/example/mixer.c dist/c/libreverb.a -pthread -lm -Wl,-z,now -o dist/mixer
    dist/mixer dist/song.wav

## Call it
dist/c/reverb.h describes each call. A result has a `kind`, and then either `ok` or the reason in `failed`. A call that's refused changes nothing.

```c
#include <stdio.h>
#include "reverb.h"

static void prepare_audio_thread(void) { reverb_TRY(NULL, 0); }

int main(void) {
  static const float bedroom[] = {0.5f, 0.25f}, cathedral[48000] = {[2400] = 0.5f};

  // Before the show, give the block size and the budget, load the rooms, and start in one of them.
  reverb_SetupOrRefusal setup = reverb_Setup_new(64, 150000);
  if (setup.kind != reverb_SetupOrRefusal_ok) return 1;
  reverb_IntOrRefusal small = reverb_Setup_load(&setup.ok, (reverb_F32Slice){bedroom, 2});
  reverb_IntOrRefusal large = reverb_Setup_load(&setup.ok, (reverb_F32Slice){cathedral, 48000});
  if (small.kind != reverb_IntOrRefusal_ok || large.kind != reverb_IntOrRefusal_ok) return 1;
  reverb_ReverbOrRefusal singer = reverb_Setup_start(&setup.ok, small.ok);
  if (singer.kind != reverb_ReverbOrRefusal_ok) return 1;
  reverb_drop_Setup(&setup.ok);

  // On the audio thread, but still before the show.
  prepare_audio_thread();

  // In the show, give any cue there, and then turn each block into its reverberation.
  if (reverb_Reverb_cue(&singer.ok, large.ok, 96000).kind != reverb_IntOrRefusal_ok) return 1;
  float block[64] = {1};
  reverb_PlayedOrRefusal played = reverb_Reverb_process(&singer.ok, (reverb_MutableF32Slice){block, 64});
  if (played.kind != reverb_PlayedOrRefusal_ok) return 1;
  printf("%.2f %.2f\n", block[0], block[1]);  // 0.50 0.25

  reverb_drop_Reverb(&singer.ok);
}
```

- **A Reverb is one channel,** with its own budget. Start one for each performer, or two for stereo. Its rooms are those that were loaded when it started, with the trims that they had then. Use it from one thread at a time, so hand the operator's cues to the audio thread.
- **There are two ways to start one.** Both kinds sound the same, need the same budget, and may outlive the Setup.
  - *Choose `reverb_Setup_start`* unless you know that the performers will be played on one thread. Its performer shares nothing with the Setup or any other performer, so each can play on a thread of its own. That costs a copy of all the rooms, and about 0.4 ms to start for each second of them.
  - *Choose `reverb_Setup_start_sharing`* to save that for performers that you play on one thread. They share the Setup's rooms, which are freed with the last of them. Never use two of them, or one of them and the Setup, on two threads at once. That includes loading, trimming, starting and dropping. For a group on each thread, load a Setup for each.
- **Memory.** Each copy of a long room takes about 8 bytes a sample, or 16 if the whole room is over 120 dB down. Besides its rooms, each Reverb takes about 9 for each sample of the longest room, or 18 if three rooms are about that long. Those can double if the block size isn't a power of two, as they do at 513. If you use `reverb_TRY`, the header has both kinds use the Setup's heap, and a heap takes one call at a time. So for separate threads, use no heap, or a Setup and a heap for each.
- **The audio thread** should call only `process`, `cue` and `ring_out`, and leave them 128 KB of stack. The header asks for 112 KB, of which the library's own frames are at most 43 KB and the rest is margin. Touch that stack before the show, so that it's paged in. Link the program or plug-in that holds the library with `-Wl,-z,now`, which binds its imports at load time. Otherwise a first call may run the dynamic linker on the audio thread. Given that and the stack, the header of a release lists all three as calls that finish. That of a plain `stet build`, which proves no claims, says that they may stop.
- **Prepare each audio thread** by running `reverb_TRY(NULL, 0);` on it once, before the show. That does nothing but have the system make the thread's copy of the library's thread-local data. Otherwise, in a plug-in, the thread's first `reverb_TRY` may call `malloc`, which can wait for a lock. The library can't prevent that, since it's the dynamic linker that asks. The step has to be in the code of the program or plug-in that holds the library, and it's the same with a heap or without. After it, playing and cueing never allocate.
- **A block** may have any size from 1 to 2^20 samples. It's replaced by its reverberation, with no delay. A NaN, an infinity or a sample beyond 2^32 is played as silence and counted in `silenced`, and a room that has one is refused.
- **Exact silence** comes at most 16,384 samples after a tail ends, or 16 blocks if that's longer. Until then there may be rounding noise, some 130 dB below the sound. A tail ends when the last input that wasn't silent has reached the end of the room's response. During a change or a ring-out, go by the longest room that can be heard.
- **A cue** gives a room's number and the change's length in samples. Anything under 512 is stretched to 512, since it would click. The change starts after at most 2,048 samples, or one block if blocks are longer than 512, and `cue` returns exactly when. The new room comes in with its whole tail already ringing. That's an *ordinary* cue, and the other kind is a ring-out (see below). A cue of either kind replaces one that would start with it.
- **A repeat** is a cue with the kind, the room and the length, once stretched, of that performer's last accepted cue. It's accepted and changes nothing, whether that change is waiting, under way or over. It returns what's left of the original's wait, or 0 once that has passed.
- **Resend a cue only with exactly the same length.** The library can't tell a resend from a new decision, so any other length starts a new change, even one that's off by a sample or is the time that's left.
  - *An ordinary change* then sets off again from what can be heard, and takes the whole of the new length. Each starts slowly, so a stream of them all but stops it. A 2 s change that's resent before every block, over 96,000 and 96,001 in turn, takes 55 s to reach halfway. Resent 30 times a second with the time that's left, nearly all of it comes in the last 0.16 s.
  - *A ring-out* that's under way then needs another place. If none is free, it's carried out as an ordinary cue, which cuts off the tail that was to ring out.
- **The budget** is in units of about one complex multiply-add, at the prices in src/work.stet. Once there's a second room, a block has to have room for an interrupted change, which costs up to three times as much as the longest room alone. `reverb_Setup_peak_work` gives the budget that the loaded rooms need, in whatever order they're loaded. "Choose a budget", below, says how long a unit takes.
- **A room that would cancel another** is turned down with `cancels_room`, which gives the lowest number of a loaded room whose correlation with it is below -0.75. A bad sample is reported first, then the budget, and then this. Two rooms' correlation is the sum of the products of their samples, divided by the square root of the product of their sums of squares, or 0 if either is silent. The loaded room counts as it's now trimmed. So on white noise, an uninterrupted ordinary change from a steady room is never expected to be more than 6.1 dB below the quieter room.
  - *The remedy* is to flip the recording's polarity, by negating each sample, and load it again, or else to trim the loaded room by -1 first. If it then cancels a different room, flip that one too, or cut off the direct sound.
  - *The cost* is in loading, where each room is compared with each earlier one, for the length of the shorter. That took about 0.1 ms for each second of each pair, so it grows with the square of the number of rooms. Twelve ten-second rooms load in 0.15 s, of which it's half, and a hundred two-second ones in 0.9 s, of which it's 0.8. Playing costs no more.
  - *The limit* is that this compares whole responses, two at a time. Single frequencies can still cancel, so a held tone may dip or vanish on the way. So can a mix of three or more rooms, which an interrupted change leaves.

## Choose a budget
Run the benchmark on the show's machine while that's quiet, and give it your block size. It takes about 15 s and 0.5 GB for blocks of 64.

    cc -O2 -iquote dist/c hosts/c/bench/bench.c dist/c/libreverb.a -pthread -lm -Wl,-z,now -o dist/bench
    dist/bench 64

It ends with a *figure*, as in "For blocks of 64, plan on 2.4 ns a unit." That times a show's budget covers a performer's hardest block, apart from the system's own interruptions. To turn time into a budget:

1. Take the time in each block that the audio thread can spare for reverberation, after the rest of the mixer and a margin for the system. The margin has to cover waking the thread, which added up to 30 µs to the smallest shows' blocks here.
2. Divide it among the performers on that thread, since all their hardest blocks can come together.
3. Divide each one's nanoseconds by the figure, and round down.

So with 1,000 µs for four performers, each has a budget of 250,000 / 2.4 = 104,166. The other way round, a show whose `reverb_Setup_peak_work` is 96,764 needs 232 µs for each.

The figure is the slowest of 18 shows, each timed by its hardest block as the least of five plays. They include tiny rooms, held places, a crowd of performers and a thread that sleeps between blocks. It's measured and not proved, and a show that stays in the cache may take a fifth as long. On one Xeon with AVX-512, at 48 kHz:

| Block | It lasts | Figure | Budget for twelve ten-second rooms | Planned | Their hardest block | With sleeps between blocks | Steady mean |
|-:|-:|-:|-:|-:|-:|-:|-:|
| 16 | 333 µs | 3.4 ns | 32,588 | 111 µs | 53 µs | 73 µs | 0.5 µs |
| 32 | 667 µs | 2.4 ns | 53,980 | 130 µs | 93 µs | 114 µs | 0.8 µs |
| 64 | 1,333 µs | 2.4 ns | 96,764 | 232 µs | 142 µs | 231 µs | 1.2 µs |
| 128 | 2,667 µs | 2.1 ns | 183,076 | 384 µs | 333 µs | 366 µs | 2.5 µs |
| 256 | 5,333 µs | 2.1 ns | 354,956 | 745 µs | 610 µs | 743 µs | 4.8 µs |

Don't plan by a mean, since even a steady room's work comes in bursts.

hosts/c/bench/musical.c plays sixteen performers among twelve rooms for 30 seconds. With sharing performers that takes about 0.5 s and 90 MB, or 0.75 s with only AVX2. Ordinary ones take 288 MB and four times as long to start. They have more to fetch as they play, so time the kind that you'll use. The code relies on fused multiply-adds, so expect a processor without them to be far slower.

## Trim a room's level
`reverb_Setup_trim(&setup.ok, room, factor)` makes a loaded room as if each of its samples had been multiplied by a factor from -16 to 16. So 0.5 halves it, -1 reverses its polarity, and 0 silences it. It keeps its number and its length. The call returns a `reverb_NothingOrRefusal`.

- **A trim replaces the room's last one,** and always counts from the response as it was loaded. A room starts at 1, and trimming it back to 1 gives its untrimmed sound, bit for bit.
- **It holds for performers who are started afterwards,** of both kinds and through both kinds of cue. To hear it, start the performer again.
- **Trim where you would load,** off the audio thread, and while nothing else is using the Setup. Performers from `reverb_Setup_start` may play on meanwhile, unless they share the Setup's heap.
- **It's refused** with `unknown_room`, then with `bad_factor` if the factor is out of range or a NaN, and then with `cancels_room` if the room would cancel another as that's now trimmed, since a change between them would drop out. That gives the lowest such room, and can only happen when a trim reverses a room or brings it back from 0, even if it's a trim back to 1. To reverse two rooms that are alike, trim the first by 0, reverse the second, and then reverse the first.
- **A trim costs** nothing while playing, and the budget stays the same, even for a room that's trimmed by 0.
  - *Playing.* A sharing performer visited twelve ten-second rooms in 48 s of audio, in blocks of 64. That took 59 ms, whether each room was untrimmed or had been trimmed once or several times. Any show can be up to a tenth slower in memory that `malloc` has used before, which may be badly aligned, and a room's later trims may get such memory.
  - *Time.* It takes about 0.25 ms for each second of the room, and compares it with each other room, as loading does. That was 2.5 ms for a ten-second room alone, and 7 ms among twelve.
  - *Memory.* The Setup keeps one more copy of each room whose trim isn't 1, at about 8 bytes a sample, which is 3.9 MB for ten seconds. A trim makes its copy before it frees the last one, and that one stays for as long as any sharing performer who was started with it. Performers are no larger, and a room with no trim takes no copy.

## Let the old room ring out
Give each performer from 0 to 4 *places* for ring-outs, by calling `reverb_Setup_with_places(64, 300000, 1)` instead of `reverb_Setup_new`, which gives none. Then `reverb_Reverb_ring_out(&singer.ok, room, length)` is refused, stretched and made to wait just as a cue is. Over its length, the new room's share of the input rises smoothly from 0 to 1. The rest of the input sounds as it would have, so earlier tails and changes carry on.

- **Choose a ring-out** between phrases, when what has been sung should die away where it was sung. It suits leaving a large room for a small one.
- **Choose an ordinary cue** in the middle of a held note, when the level has to hold, or when the old room has to go. It moves all that can be heard, tails included. So an ordinary cue to the performer's own room cuts a tail short.
- **The answer** has the `wait`, and `rings_out`. That's false if no place will be free at the start, and the ring-out is then carried out as an ordinary cue. A repeat gets the original's answer, even if a place has since come free. A ring-out to the room that will already be getting all of the input needs no place. It leaves the sound alone, and counts as ringing out.
- **A place comes free** at its ring-out's start, plus its length, plus the length of the performer's longest room, whichever rooms it was between. A ring-out that starts at that sample or later can have it, even if it's cued before then. It comes free sooner only with the place of a later ring-out, which frees all the earlier ones. An ordinary cue frees none.
- **A place costs** about as much as a performer who has none, apart from the rooms.
  - *Budget.* Each adds the whole budget again, and a unit for each sample of a block. So two ten-second rooms in blocks of 64 need 96,764 with no places, 290,420 with two and 484,076 with four. With only one room, places cost nothing.
  - *Time.* A free place takes none, and a held one up to as long as the performer would alone. On one Xeon, those rooms' steady blocks took a mean of 1.2 µs with four places free, 2.5 with one held and 6.4 with all four. Cued in every period, they took 39, 68 and 175 µs. Each place also took 4 ms to start.
  - *Memory.* Each takes the 9 or 18 bytes for each sample of the longest room again, free or held, which is 4.5 MB for those two. It needs no copy of the rooms, for either kind of performer.

**A ring-out can dip,** since the new room fills from empty while the old one dies away. The 6.1 dB rule doesn't cover it, and there's no limit: if the new room's first echo comes after the old one's tail has ended, there's silence between them. This is how far steady noise dips on the way into a room that takes ten seconds to fall by 60 dB, from one that's as loud:

| From | Over 512 samples | 0.1 s | 1 s | 4 s |
|-|-:|-:|-:|-:|
| A room with no tail | 24 dB | 15 dB | 7.5 dB | 5 dB |
| A 0.3 s bedroom | 9 dB | 9.5 dB | 7 dB | 5 dB |
| A 2 s hall | 3.5 dB | 3.5 dB | 5 dB | 4 dB |

## How it works
A response is cut into partitions that grow along it, which are 64, 512 and 8,192 samples for blocks of 64 (src/layout.stet). The largest are convolved a share in each block of one *period*, which is about 1,024 samples. A cue works out the rest of their sound again for the new room, so it needn't wait for a whole partition (src/convolver.stet). Their spectra are spaced so that they don't compete in the cache. All the rooms share one history of the input, and a partition is fetched once for four of its turns (src/history.stet).

A change is an equal-power crossfade, and a cue that interrupts it folds what could be heard into one blended response, so there are never more than two convolutions (src/fader.stet and src/blend.stet).

All of that is one *lane* (src/lane.stet). A ring-out starts an empty lane in its room, and moves the old one to a place, where it's played until it's silent (src/places.stet). The input is divided among the lanes, and an ordinary cue goes to them all (src/lanes.stet).

## What's proved
These are proved of the Stet source, for every input and any series of calls. `stet prove --list-claims` has their exact words. The compiler, its runtime and the mixer's own duties in reverb.h are trusted. Three gaps run through them all:

- **The sound itself is only tested.** That covers the Fourier transforms, the convolutions and their delays, and folding an interrupted change into one response. What's proved is the rules around them.
- **Working out two rooms' correlation is only tested,** with or without trims. The rules for rooms and trims are about the number that the library works out.
- **Only the audio thread's calls are proved to return.** The rules for the others hold whenever they do.

**On the audio thread**
- `process`, `cue` and `ring_out` always return, and never panic, allocate or free. That leaves out the system's own work for a new thread, which is why it has to be prepared. They refuse only a block of the wrong size, an unknown room or a negative length, and then change nothing.
- `silenced` is the number of NaNs, infinities and huge samples in the block. None of them ever gets into a convolution's input. While no place is held, each block is stored as that input, with those as silence.

**Rooms**
- A room is accepted exactly when its samples are playable, the limit worked out for a block, with that room, is within the budget, and its correlation with each loaded room is at least -0.75. The first of those that fails is reported. A room that's turned down changes nothing, `over_budget` gives that limit, and `cancels_room` the first such room.
- A room is kept as the transforms of just the samples that were given. Each sample is in exactly one partition, and each size of partition starts as far into the response as its sound is meant to be delayed.
- A performer gets every room under its own number, as it's then trimmed. Loading, cues and playing never change a room.
- `start` and `start_sharing` give the same value, so the two kinds sound the same and count the same work. Which memory they share is only tested.
- No convolution takes in more than 16,384 samples of input at a time, or 16 blocks if that's longer. That's what limits the rounding noise after a tail, but the silence itself is only tested.
- Work that's spread over several blocks is all done, once and in order, before its sound is played.

**Trims**
- A trim is accepted exactly when its room is known, its factor is from -16 to 16, and the trimmed room's correlation with each other room is at least -0.75. The first of those that fails is reported, `cancels_room` gives the first such room, and nothing changes. So no series of loads and trims leaves two rooms below -0.75. A trim by 0, or one with the sign of the room's present trim, is never refused for canceling.
- An accepted trim changes no other room, nor the budget that's needed, and the Setup still has the untrimmed room.
- Performers then get the loaded room's transforms times the factor, rounded, with any number below 1e-15 as 0. A very faint room is scaled from a louder copy instead. That this is only done for rooms over 120 dB down, and that the copy is right, are only tested.
- A room is loaded with no trim, and an accepted trim of 1 leaves it exactly as it was loaded, whatever came before. That trim can be refused for canceling, like any other.

**Repeats**
- A repeat of either kind is accepted and leaves the Reverb exactly as it was, so it can't affect the sound. It returns the original's answer, with its wait less the samples played since, or 0.

**Ordinary changes,** while no place is held. With a place held, they're only tested.
- After a cue that's accepted and isn't a repeat, nothing changes for as many samples as `cue` returns, which is at most two periods. Then the change starts, unless its room is already steady or a later cue would start at the same sample, and after exactly its length that room is all that's mixed. Partitions of every size are switched to that room.
- Each sample that's played is the new room's sound and the old sound, at single-precision gains within 0.00003 of the scheduled ones. Outside a change it's exactly the new room's sound.
- A scheduled gain moves by less than 0.009 from one sample to the next, and by less in proportion in a longer change. No room's scheduled gain jumps when a period starts or a cue interrupts. Its slope does jump at an interruption (see NOTES.md).
- The two gains keep the power at 1, given how much of the new room the old sound already has, and add up to between 1 and 1.415. So what both sides have in common never dips. That says nothing of sound that the rooms return in opposite phase (see NOTES.md).
- In a change from a steady room, the scheduled gains never take a mix of two sounds more than 6.1 dB below the quieter, if their correlation is at least -0.751 and their levels are within 400 dB of each other. That the rooms really return white noise at their correlation is only tested.

**Ring-outs**
- One that's accepted and isn't a repeat has an ordinary cue's wait, and replaces any cue that would start with it. It becomes an ordinary cue exactly when it's found to need a place and all of them will be held at its start, and its answer says which. Finding whether it needs one is only tested.
- One that's promised a place gets it when its wait is over, unless it has been replaced, and a lane then starts in its room. That the lane starts out silent is only tested.
- No place is held into a period that starts after its ring-out's length plus the longest room's. None is freed before then, except with a later one whose time is up.
- The new room's scheduled share of the input starts at 0, is 1 once the length has passed, and moves by less than 0.0031 from one sample to the next. Taking a share of a sample is right to within 0.000002, and leaves just the remainder.
- So a ring-out's schedule is proved to be smooth, but not its audio. That each sample is split at the share for its own moment, that each part goes to the right room, and that their sounds are added up, are only tested.

**The budget**
- The work that's counted for a block is never over the budget, whatever the cues of either kind, nor over what `peak_work` gave when the performer was started. `peak_work` is the highest of the limits that are worked out for a period's blocks.
- The count covers every piece of a spectrum (64 bins) that's really transformed or multiplied, however many rooms are in the mix. For each size of partition that's proved at its prices in src/work.stet, and for a block's total at the lowest of those prices. A piece that's fetched once and used for four turns counts as one.
- The rest of the count is taken as the code reports it. That's a transform's outer passes, copying, and the work for each sample and each room's gain.

## What's only tested
- The audio itself. A steady room is compared with plain convolution to the end of its tail, and changes with a plain crossfade of plain convolutions, including in a random show at every block size up to 1,100. The C tests run on the released build, with the widest vector code that the machine has, and again on a plain build without AVX-512.
- The sound of ring-outs. Random mixes of both kinds of cue, with each number of places, are compared with plain convolutions of each share, and their answers with a plain model. Ring-outs among copies of one room leave its sound as it was. Noise dips as the table above says.
- The sound of trims. Steady trimmed rooms, and random shows with trims and both kinds of cue, are compared with plain convolutions of the multiplied samples. A performer of either kind who has started doesn't hear a later trim, and nor do ordinary ones who are playing on other threads. A trim takes one copy of its room, which is freed with its last user.
- That exact silence follows a tail in time, in random shows with both kinds of cue, at every block size up to 1,100 and some larger ones.
- That a held note doesn't click, with either kind of cue or as places are used again, and that a gain's step is at most 3 / 512, which is tighter than what's proved. That the tick of an interrupted change is no louder than NOTES.md says.
- That the correlation, which is worked out from the rooms' spectra, matches its definition at any length, loudness and trim, and that noise keeps to the 6.1 dB between rooms that were let in, trimmed or not.
- The level through changes: on noise, on a held note at each difference in phase, on a sung note in rooms of real sizes, and on rooms that share their direct sound. That the rooms' total power stays at 1 through many interruptions.
- That some series of cues reaches a block's limit, with any number of places, so no room is turned down needlessly, and that fewer or shorter rooms never need a larger budget.
- Threads. An ordinary performer is started from a Setup that's made read-only, and plays and is dropped with all other memory out of reach. Four threads start, play and drop such performers at once. A sharing performer plays with the rooms made read-only, and two Setups share no memory. A place takes no copy of the rooms, and a free one counts no work.
- That a prepared audio thread never reaches the system's allocator, in a program or in a plug-in among copies of itself, with a heap or without. That's with glibc.
- That a new thread's first calls use no heap and keep to the stack above, and that a Reverb's memory is paged in before its first block, with or without places.
- That the loudest samples don't overflow, even with the largest trim, and that a dying sound or gain leaves no subnormal numbers, which are slow, in the stored spectra or gains. Input that's nearly 300 dB down can still give a few in the output. In a room that's as faint, it can double a block's time.
- That `load`, `trim`, `start`, `start_sharing` and `peak_work` don't panic. They keep checks at run time, such as that a room's partitions suit a level, and one that failed would abort the process. So does running out of memory, unless the call is made in `reverb_TRY`.

How well the counted work follows real time is only measured. slow/budget.sh holds the benchmark's figure against some 200 other shows, and slow/trims.sh times trimmed rooms against untrimmed ones. Run them on a quiet machine.
