# Reviews

## 2027-01-07, after trims
**No bug was found.** All of this was tried from C, on the released build.

- 42,000 random shows were compared with a model written for this review. They had dense rooms, both like and unlike, from very faint to very loud, and loads, trims and starts in any order. They had blocks of 1 to 4,099, 0 to 4 places, both kinds of cue up to the longest length, repeats, refused calls and bad samples, with the processor's flush-to-zero on and off. Every answer matched, and no error in the sound was over 0.000005 times the loudest room sample, apart from the floor at 1e-15. The same went for 1,600 more, on a plain build without AVX-512 and under AddressSanitizer.
- The edges of a trim's factor and room number, an empty Setup, 3,000 trims in a row (no leak), and running out of memory in `reverb_TRY` at 1,600 limits.
- Five-minute rooms of the loudest samples, trimmed by -16, in blocks of 1, 3, 1,021 and 2^20. A show of 1,000 rooms. 2.3 million budgets, none of which fell as a room grew.
- README.md's commands and example, and its time and memory for a trim.

### For the owner to decide
README.md or NOTES.md names each of the first five, so they aren't counted as bugs. Blocks are 64 samples, at 48 kHz.

1. **An interrupted change can drop out,** though SPEC.md says that it never does. Load two unrelated one-second rooms and their sum, and trim the sum by -0.707. All of that is accepted. Change from the first to the second over 2 s, and at halfway cue the third over 2 s. White noise falls by 44 dB, and is over 10 dB down for 0.3 s. It takes a room that opposes a mix of the others, so it should be rare.
2. **A trim that the ticket allows can be refused, even one back to 1.** Take two rooms with unrelated tails, and a direct sound that's 6 dB louder than the tail. Trimming either by -1 gives `cancels_room`. Reverse both by README.md's three steps, and trimming either back to 1 is then refused too. So two recordings made with the same reversed microphone can't be put right, or put back, one at a time. This is the open question in NOTES.md.
3. **A held tone can vanish in an ordinary change.** With one room an echo at sample 100 and the other at 160, a 400 Hz tone falls by 44 dB at halfway.
4. **A ring-out can leave silence.** From the ticket's room 0 to its room 1 over 512 samples, steady noise stops for 197 ms. That's in spite of SPEC.md's "never drops out".
5. **What rooms share swells.** Among 2, 4 and 8 copies of one room, one-second changes that are cued every 0.2 s raise noise by 3, 5.9 and 8.3 dB. A live mixer that's close to feedback could ring.
6. **Playing can be a little slower after a room's second trim,** where the ticket says no slower and README.md says that it costs nothing. With two ten-second rooms, each trimmed twice, a steady block took 1.28 µs and not 1.23. Cued every 4,096 samples, it took 10.3 and not 9.1 (medians of 12 runs). One trim each made little or no difference. A show with no trims slowed by as much or more if the mixer freed an 8 MB buffer before it started the performer, so this isn't counted against trims. But a budget that's timed in a fresh process may be too hopeful.

## 2027-01-07, a second look
The review above compared the sound with a model. This one looked at how a mixer hosts the library, at real time, at long runs, and at the numbers in README.md and NOTES.md. **It found two small bugs, and neither can be heard by itself.** All of it was tried from C, on the released build.

- 2,000 random shows, with three performers on three threads while their Setup was trimmed and dropped. They had empty and very short rooms, signaling NaNs, and unaligned buffers beside guard pages. The sound was the same, bit for bit, when the mixer rounded up or toward zero, or trapped every floating-point exception. It was also the same for 100 of them with no vector extensions, and for 60 under Valgrind's memcheck and 40 under Helgrind, which found nothing.
- The library in a plug-in, with and without `reverb_TRY`, and its header from C99 and C++.
- Six hours of audio with a cue in every period, at four lengths, in which the power stayed within 0.12 dB of 1. A change and a ring-out of over 2^32 samples each, which were right to 0.0000003.
- The hardest block's time in some 130 shows, with up to 1,000 rooms and with dying sounds. Memory at 22 block sizes, which was close to README.md's figures for ten-second rooms in blocks of up to 2,048.
- 217 pairs of rooms whose correlation is exactly -0.75. Rounding turned down 16 of them, and the order of loading never mattered.

### Bugs
1. **In a plug-in that uses `reverb_TRY`, the audio thread's first block can call `malloc`.**
   - *Input.* Build a plug-in with `cc -O2 -shared -fPIC … libreverb.a -pthread -lm -Wl,-z,now`. Have it call `Setup_new(64, 1000)`, load the room [1] and start a performer, each in `reverb_TRY(&heap, …)`. In a host that counts calls of `malloc`, `dlopen` a copy of the plug-in under another name, and then the plug-in itself. Set that one up on the main thread. On a new thread, play blocks with `reverb_TRY(&heap, reverb_Reverb_process(…))`, as the header requires of a performer who has a heap.
   - *The right answer* is no call of `malloc`. Rule 7 in NOTES.md says that playing never allocates. README.md allows both plug-ins and `reverb_TRY`, and asks the audio thread only for a stack and `-z now`.
   - *What it did.* The first block called `malloc(304)` from the dynamic linker, under `reverb_TRY` (glibc 2.36). That's once for each new thread, and `malloc` can wait for a lock. There was no call if the plug-in was the only one loaded, or didn't use `reverb_TRY`.
2. **Rounding noise can outlast the 16 periods that NOTES.md allows it,** at some block sizes that aren't powers of two.
   - *Input.* Blocks have 96 samples, so a period has 960. The room is silent but for a 1 at sample 8,640, its last. The input is silent but for a 1 at sample 5,704, so the tail ends at 14,344.
   - *The right answer* is exact silence after sample 29,704, by the last line of NOTES.md. A mixer could go by that to tell when a channel is idle.
   - *What it did.* Samples of up to 3e-9 went on until 30,712, which is 17.05 periods. Blocks of 192 and 240 did the same. In blocks of 205, with the room's 1 at 7,380 and the input's at 2,480, they went on for 19.97 periods. Blocks of 64 kept to 16.

### For the owner to decide
README.md or NOTES.md names each of these, though not always how far it goes, so they aren't counted as bugs. Blocks are 64 samples, at 48 kHz, unless it says otherwise.

1. **A cue that's resent with a slightly different length all but stops the change.** README.md says that a control surface may resend its state, and that a different length hurries or slows the change. Take a 2 s change from the room [1] to an empty one, which is normally 3 dB down after 1.02 s.
   - If it's resent before each block with a length of 96,000 and 96,001 in turn, that takes 55 s.
   - If it's resent 30 times a second with the time that's left, the level stays within 1 dB for 1.87 s, and then all goes in 0.16 s.
   - A ring-out that's resent with a new length takes another place each time. With one place, the first resend becomes an ordinary cue, which moves the tail that was to ring out.
2. **The tick of an interrupted change can be much louder than the 58 dB down in NOTES.md,** and SPEC.md says that a change never clicks. Play NOTES.md's 110 Hz tone in the room [1], cue an empty room, and cue the first again a period later with the same length. At the worst length, which is about 1.6 periods, the peak above 2 kHz was this far down. It was 4 dB louder again if the second room returned the tone in opposite phase.

   | Block | Length | 48 kHz | 96 kHz | 192 kHz |
   |-:|-:|-:|-:|-:|
   | 64 | 1,640 | 56 dB | 50 dB | 44 dB |
   | 513 | 840 | 50 dB | 44 dB | 38 dB |

3. **A budget that's chosen by the benchmark's ns a unit can take twice as long as planned.** README.md says to go by its slowest row, but that column is a mean. It gave 1.26 ns for blocks of 64, so 96,764 should take 122 µs. With twelve ten-second rooms and a cue in every period, the hardest block took about 240 µs, even as the best of five runs. Blocks of 16 and 256 were much the same. The benchmark's 99.9% column is nearer.
4. **A processor without fused multiply-adds can't keep up with a long room,** and nothing warns the mixer. With the library made to use no vector extensions, one steady ten-second room took 4.9 ms for its hardest block, which lasts 1.3 ms. That's about 100 times as long as usual. README.md says only "far slower".
