# Notes

## Open questions
- **May performers run on separate threads, now that they share their rooms?** Here they may. Playing only reads the rooms, and starting or dropping a Reverb changes an atomic count of their owners. But Stet's C-API.md says that handles which share a value can't be used on two threads at once, so this rests on how Stet builds it today. A Setup for each thread is within that rule. Keeping to it for every mixer would take either a copy for each performer, at about three times the memory, or passing the Setup to each `process`, which changes the C calls.
- **May the work that's counted change when the code does?** Here it may, since it follows what's really done. A budget that was chosen for the first version is still enough if the longest room is from 43 ms to 50 seconds long. Outside that it may not be: shorter rooms can need a few thousand more units, and longer ones need more with small blocks. A budget may also let in longer rooms than it did, so time it again with each version.
- **Is the faint tick when a quick change is interrupted acceptable?** Here it is. No gain jumps, but the gains stop short before they set off for the new room. On a pure 110 Hz tone, that leaves a peak above 2 kHz that's 58 dB down if a 43 ms change is interrupted at halfway, and 82 dB down for a 0.7 s one. The quickest change that isn't interrupted leaves 89. Easing to a halt first would avoid it, but the second cue would have to wait longer.
- **Should a repeated cue be ignored?** Here it isn't. A cue for the room that's being entered starts that change afresh from where it had got to, with the new length, which lets an operator hurry or slow it. So a mixer has to send each cue once. If it sends a one-second cue in every block, the change takes 14 seconds to get halfway, and doesn't end. The alternative is to ignore a cue whose room and length are those of the change under way.
- **Should the old room ring on after a change?** Here it doesn't. The next room fades in as if the singer had been there all along, and the old one is gone when the change ends. Letting it ring would make a change last as long as the old room's tail, and leave a hole while the new room fills.
- **Does "drops out" cover sound that two rooms cancel?** Here it doesn't. A change keeps the rooms' combined power steady, but if they return one frequency in opposite phase, that frequency dips on the way, as in any crossfade. Among 200 pairs of synthetic rooms, a sung note typically dipped 2 dB below the quieter room, and 8 dB at worst. A pure tone can vanish at halfway, and so can a direct sound that one room has with its polarity reversed. Between a room and a copy of it with the polarity reversed, everything does.
- **Should a change allow for rooms that share their direct sound?** Here it doesn't, so that sound swells: by 3 dB at halfway, and by up to the square root of the number of rooms that interrupted changes have left in the mix, which is 6 dB for four. Allowing for it would mean comparing each room with every other as it's loaded. A response with its direct sound cut off avoids it, and the dry signal is the mixer's anyway.
- **Is a short wait before a change acceptable?** Here a change starts up to two periods after its cue, which is at most 43 ms at 48 kHz for blocks of up to 1,024 samples. That lets a long tail be worked out ahead in large partitions, for a fraction of the work. The audio itself is never delayed.

## What must always hold
1. A steady room sounds as plain convolution would, from its first sample to the end of its tail.
2. Changing rooms never clicks, however many cues interrupt each other.
3. The reverberation never drops out during a change.
4. A change ends in the room that was cued last, after as long as the cue asked for.
5. No block takes more work than the budget, whatever the cues.
6. A room is turned down only if it could break the budget, and turning it down changes nothing. A budget that's enough for a show lets in each of its rooms, in any order.
7. Playing a block or giving a cue never allocates, hangs or crashes the mixer.
8. Playing a block or giving a cue never writes to anything that performers share.

## Other rules
- A cue is replaced, and never heard, only if the next one comes in the same period, so that they'd start together. In the last period of its wait it can't be called back: it's heard for a period, and then the next one takes over.
- A cue for the room that's already steady does nothing.
- Rooms are played at the level they were recorded at, and a change takes their echoes to be unrelated. So a change between two copies of one response swells by 3 dB at halfway.
- An empty response is a silent room, which a cue can use to fade the reverberation out.
- A sample that's more than 300 dB below full scale (1e-15) counts as silence.
- Rounding is relative to what shares a partition. So a sound can be followed by noise some 130 dB below it for up to 16 periods after its tail ends, and only then by exact silence.
