# Notes

## Open questions about the spec

None.

## Rules that must always hold

1. A light passes only after the agreed number of complete cycles fall within tolerance. No cycle with a lost sample in it is `good`.
2. A flash that's missing from every cycle is never excused as a wave.
3. The pattern found is the same wherever in the cycle the recording starts.
4. Waves and gaps, alone or together, don't count against a good light, beyond the limits that README.md gives. Gaps alone never fail a light that shines as listed.
5. A wave only takes light away, so it doesn't excuse an extra flash or a long one. Neither a wave nor a gap excuses an eclipse that's too short, between two flashes that were seen whole.
6. A gap isn't a wave. A flash that was due in one, or was left out because of one, isn't a miss.
7. A light never passes once one of its flashes has been missed five times running, over 30 s or more. A flash that was lost neither adds to the row nor ends it.
8. A light listed with one flash never passes on less than a minute of it, not counting lost time. Nor does it pass with a steady pause: the same three or more flashes in a row, missing at one interval of up to 20 s, at least three times and all through the recording.
9. No accepted check counts a flash of under half its listed length as within tolerance.
10. Changing daylight isn't taken for a flash, and doesn't hide one.
11. With `contrast=auto`, no light passes or fails before a contrast N is chosen. The crew then gets exactly the flashes and reports that `contrast=N` gives for the same samples, from the first one on.
12. The same samples and listed period give the same `contrast` lines, whatever the tolerances, however the samples are split into lines, and whenever `report` is sent.
13. One crew's samples never affect another crew's verdict.

## Other rules that a crew would notice

### Checks and flashes

- A check is refused if a tolerance is under two samples, if a listed flash or eclipse is under three, or if the rhythm repeats a shorter one to within twice the timing tolerance and two samples. Those reasons come first, then half of the shortest flash, and then the longest period for `contrast=auto`.
- Daylight that's slow enough to be followed can still cost a cycle, if the noise is over about a quarter of the `contrast` from peak to peak.
- A change of a whole `contrast` within 0.25 s is the lamp's, and so is one that gets that far ahead of the daylight. A fast rise that's followed by a fast fall is a flash, and it's timed at half its height. A glint or a dropout of a single sample is ignored.
- A flash isn't reported if the recording starts in it, or if it ends in about the last tenth of a second.

### Patterns

- A pattern isn't found if it has over 64 flashes, or would have over 100,000 in the whole recording.
- Another pattern isn't reported if it's just the listed flashes, split or clipped in only one or two of its complete cycles. Nor is it if gaps could have made the measured flashes out of the listed rhythm, and then the light doesn't fail.
- `measured` is the average of the cycles whose flashes were all seen whole. Those that begin or end with a piece of a split flash are left out, if there are others.
- The pattern's words, and the flash that `measured` begins with, are those of the listed rhythm if each length and the period were measured within a sample of it. Otherwise lengths are rounded to 0.05 s for this purpose alone, if that's within a sample, and within half a sample for the period.

### Cycles

- A cycle that the recording cuts short isn't reported, unless it has a fault.
- However wide the tolerances are, a cycle is faulty if its flashes take a whole listed period or more, from the start of the first to the end of the last.
- Light within twice the timing tolerance of where a flash is expected is taken for a piece of that flash. Two measured flashes that together span no more than one listed flash and `timing` may be pieces of it, so neither sets where a cycle begins.
- A complete cycle that's out of tolerance is set aside if a graze could explain it. A flash's usual length, for that purpose, is the one that it reaches at least half of the times that it's seen whole and in one piece. A graze of a single sample can't be told from measuring error, so at the finest tolerances it can make a cycle faulty.
- Behind a wave, a light keeps its own time. From each flash that's seen, whole or in part, to the next, it may be off by one and a half times `timing`, and for each cycle by twice as much as its complete cycles differ from its period on average.

### Verdicts

- The good cycles needn't be consecutive, or within tolerance of each other.
- A light fails for its pattern only after the agreed number of complete cycles of that other pattern, and as many faulty ones, with a clear view for one whole listed period. A cycle with a lost sample is neither complete nor in clear view.
- However many of its cycles are faulty, a light with the listed pattern is `unclear` while it has gone dark, is mostly hidden, or has a flash that goes missing on time. A flash that's too long counts there as not seen whole.
- A light has gone dark if the recording ends with no flash for two periods and ten seconds. Lost time doesn't count, and nor does any of it if gaps took every flash that was due.
- A flash goes missing on time if the same one of every few periods is missed at least three times running, and more regularly than the other waves make likely. The samples are then those of a longer rhythm, as they are for a flash that's clipped on time, and the light fails if that rhythm is confirmed. Once a gap has taken a flash, the misses of a whole pause are left out of how rough the sea is taken to be.
- A light that shows no flash at all, as when it's stuck on, fails once it has had time for the agreed cycles. A stretch between gaps only counts if the listed light would have had to show a whole flash in it.
- A row of misses is named by when its first miss was due. The time before the first measured flash doesn't count, but if that flash is too short to be whole, it's a miss and can begin a row.
- For a steady pause, a flash is missing if it wasn't seen whole, even before the first that was measured. A pause that a gap or an end of the recording cuts isn't one of the three times, but a whole flash in it still clears the light. The 20 s is taken to the nearest flash. The interval may be a flash longer or shorter each time that the pause is lost, or the flashes come back off the beat.

### Lost samples

- Gaps that are under 0.4 s apart count as one, and the samples between them as lost.
- A flash is left out if it starts under 0.2 s after a gap, or ends under about 0.1 s before one. One that had ended in time, and wasn't yet sent, is sent in reply to `lost`, which gets no other reply.
- A light may drift through a gap as far as the tolerances allow, from the last light that was seen before it to the first after, even if waves hid or clipped the flashes next to it.

### Choosing the contrast

- The `contrast` line is sent at the sample that completes a round. A report before the choice has `pattern none`, and so does the one that follows the fifth `contrast none`.
- The contrast is from a third to two thirds of the height of the dimmest flash that counts. Without noise or changing daylight it's half, rounded up.
- Noise and slowly changing daylight never count as a flash. Glints and dropouts aren't noise, unless they're in most stretches of 0.1 s or eight samples, whichever is longer. A dropout of one or two samples isn't an eclipse.
- A flash that a wave dims for part of its length has the height of its brighter end. One that's dimmed throughout is a dim flash. So is a patch of sunshine that comes and goes within about a third of a second each way.
- The rounds without light are part of the recording, so their flashes count as hidden. A light that appears late has to be recorded for at least as long again.
