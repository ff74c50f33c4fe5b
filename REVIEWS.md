# Reviews

## 2027-01-07, after trims
**No bug was found.** All of this was tried from C, on the released build.

- 42,000 random shows were compared with a model written for this review. They had dense rooms, both like and unlike, from very faint to very loud, and loads, trims and starts in any order. They had blocks of 1 to 4,099, 0 to 4 places, both kinds of cue up to the longest length, repeats, refused calls and bad samples, with the processor's flush-to-zero on and off. Every answer matched, and no error in the sound was over 0.000005 times the loudest room sample, apart from the floor at 1e-15. The same went for 1,600 more, on a plain build without AVX-512 and under AddressSanitizer.
- The edges of a trim's factor and room number, an empty Setup, 3,000 trims in a row (no leak), and running out of memory in `reverb_TRY` at 1,600 limits.
- Five-minute rooms of the loudest samples, trimmed by -16, in blocks of 1, 3, 1,021 and 2^20. A show of 1,000 rooms. 2.3 million budgets, none of which fell as a room grew.
- README.md's commands and example, and its time and memory for a trim.

### For the owner to decide
README.md or NOTES.md names each of the first five, so they aren't counted as bugs. Blocks are 64 samples, at 48 kHz.

1. **An interrupted change can drop out,** though SPEC.md says that it never does. Load two unrelated one-second rooms and their sum, and trim the sum by -0.707. All of that is accepted. Change from the first to the second over 2 s, and at halfway cue the third over 2 s. White noise falls by 44 dB, and is over 10 dB down for 0.3 s. It takes a room that opposes a mix of the others, so it should be rare.
2. **A trim that the ticket allows can be refused, even one back to 1.** Take two rooms with unrelated tails, and a direct sound that's 6 dB louder than the tail. Trimming either by -1 gives `cancels_room`. Reverse both by README.md's three steps, and trimming either back to 1 is then refused too. So two recordings made with the same reversed microphone can't be put right, or put back, one at a time. This is the open question in NOTES.md.
3. **A held tone can vanish in an ordinary change.** With one room an echo at sample 100 and the other at 160, a 400 Hz tone falls by 44 dB at halfway.
4. **A ring-out can leave silence.** From the ticket's room 0 to its room 1 over 512 samples, steady noise stops for 197 ms. That's in spite of SPEC.md's "never drops out".
5. **What rooms share swells.** Among 2, 4 and 8 copies of one room, one-second changes that are cued every 0.2 s raise noise by 3, 5.9 and 8.3 dB. A live mixer that's close to feedback could ring.
6. **Playing can be a little slower after a room's second trim,** where the ticket says no slower and README.md says that it costs nothing. With two ten-second rooms, each trimmed twice, a steady block took 1.28 µs and not 1.23. Cued every 4,096 samples, it took 10.3 and not 9.1 (medians of 12 runs). One trim each made little or no difference. A show with no trims slowed by as much or more if the mixer freed an 8 MB buffer before it started the performer, so this isn't counted against trims. But a budget that's timed in a fresh process may be too hopeful.
