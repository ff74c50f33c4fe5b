# Notes

## What must always hold
1. A steady room sounds as plain convolution with its response times its trim would, from its first sample to the end of its tail. An accepted trim back to 1 gives exactly the untrimmed sound, however the room was trimmed before.
2. Changing rooms never clicks, however many cues of either kind interrupt each other, and nor does a place coming free or being used again. The faint tick that an interruption leaves (see below) never gets louder.
3. The reverberation never drops out during an ordinary change. On white noise, an uninterrupted one from a steady room never takes the expected loudness more than 6.1 dB below the quieter of its two rooms, however they're trimmed.
4. A change ends in the room that was cued last, after as long as the cue asked for. After an ordinary cue, the sound is then that room's plain convolution of all the input, whatever was ringing out.
5. However often cues are repeated, the sound is exactly what it would have been without the repeats.
6. A ring-out never loses or doubles anything that's sung. Each input sample's shares add up to 1, and each share rings to the end of its room's tail, unless an ordinary change moves it.
7. A ring-out is never lost, and its answer is what happens. It holds a place for no longer than its own length plus the longest room's, and it's carried out as an ordinary cue only if it needs a place and none will be free.
8. At every block size, the output is exactly silent from 16,384 samples after a tail ends, or from 16 blocks after if that's longer.
9. No block takes more work than the budget, whatever the cues. A budget that's enough for a show lets in each of its rooms, in any order, and no trim changes the budget that it needs.
10. The benchmark's figure for a block size, times a show's budget, covers that show's hardest block, apart from the system's own interruptions.
11. A room or a trim that would make two rooms cancel is refused, even a trim back to 1. Otherwise a room is refused only for a bad sample or if it could break the budget, and a trim only for an unknown room or a bad factor. A refusal changes nothing.
12. Playing a block or giving a cue never hangs or crashes the mixer. On an audio thread that's prepared as README.md says, it never allocates, in a program or a plug-in, with a heap or without.
13. A performer from `Setup.start` shares no memory with its Setup or any other performer, so it can play on a thread of its own, within what Stet promises. One from `Setup.start_sharing` sounds the same and counts the same work, and its blocks and cues never write to what it shares. No later trim changes the sound of either.

## Other rules
- In the last period of its wait, a cue can't be called back. It's heard for a period, and then the next one takes over.
- A cue for the room that's already steady doesn't change the sound, except that an ordinary one moves any tails that are ringing out. It still returns a wait, and can be repeated. Starting in a room isn't a cue, so a performer's first cue is never a repeat.
- A performer has finished changing to a room once all that they sing goes to that room alone, though earlier tails may still be ringing or being moved. A ring-out that would start after that needs no place if it's to the same room. It leaves the sound alone, and counts as ringing out.
- An ordinary cue moves each ring-out's share by itself, from the gains that it had reached. So a share that's already steady in the cue's room stays as it is.
- A place comes free before its time only with the place of a later ring-out, which frees all the earlier ones. An ordinary cue frees none. A ring-out can have a place that comes free by its start, even if it's cued before then.
- Where several refusals apply, a bad block size comes before a bad number of places. For a room it's a bad sample, then the budget, then canceling. For a trim it's an unknown room, then a bad factor, then canceling. `cancels_room` gives the lowest such room, going by the rooms as they're now trimmed.
- A room that's trimmed by 0 keeps its length, so it still counts as the longest. With only one room, places add nothing to the budget.
- Interrupting a quick change leaves a faint tick, since the gains stop short before they set off for the new room. On a pure 110 Hz tone that one of the rooms returns, its peak above 2 kHz is 58 dB down if a 43 ms change is interrupted at halfway, and 82 dB down for a 0.7 s one. It's louder for a quicker change, and 6 dB louder if both rooms return the tone, in opposite phase.
- An ordinary change takes the rooms' echoes to be unrelated. So what they have in common, such as their direct sound, swells: by 3 dB at halfway, and by up to the square root of the number of rooms that interrupted changes have left in the mix. Cutting the direct sound off a response avoids that.
- An empty response is a silent room, which a cue can use to fade the reverberation out.
- A sample that's more than 300 dB below full scale (1e-15) counts as silence when it's played. A response's samples are held against that once they're trimmed, so a trim can take a room below it or bring one back. But a room's correlation is that of its samples however faint, so only a room that's empty, all zeros or trimmed by 0 is silent there.
- The limit of 2^32 is on a response as it's loaded. A trim may take its samples beyond that.
