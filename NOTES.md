# Notes

## Open questions about the spec

None.

## Rules that must always hold

1. A light passes only after the agreed number of complete cycles fall within tolerance.
2. A flash that's missing from every cycle is never excused as a wave.
3. The pattern found is the same wherever in the cycle the recording starts.
4. A wave only takes light away. It doesn't count against a good light, and it doesn't excuse an extra flash or a long one.
5. Changing daylight isn't taken for a flash, and doesn't hide one.
6. One crew's samples never affect another crew's verdict.
7. A light listed with one flash per period never passes on less than a minute of it. Lost time doesn't count.
8. A light never passes once one of its flashes has been missed five times running, over 30 s or more. A flash that was lost neither adds to the row nor ends it.
9. No accepted check counts a flash of under half its listed length as within tolerance.
10. Once a contrast N is chosen, the crew gets exactly the flashes and reports that `contrast=N` gives for the same samples, from the first one on.
11. No light passes or fails before a contrast is chosen.
12. The same samples and listed period give the same `contrast` lines, whatever the tolerances, however the samples are split into lines, and whenever `report` is sent.
13. No cycle with a lost sample in it is `good`.
14. Lost samples alone never make a light fail that shines as listed.
15. A gap isn't a wave. A flash that was due in one, or was left out because of one, isn't a miss.
16. A light listed with one flash doesn't pass while the same three or more flashes in a row have been missing at one steady interval of up to 20 s, at least three times and all through the recording.
17. An eclipse that's too short, between two flashes that were seen whole, makes its cycle `faulty`, whatever else was hidden or lost.
18. Waves and gaps, alone or together, don't count against a good light, beyond the limits that README.md gives.

## Other rules that a crew would notice

- A cycle begins after the pattern's longest eclipse. It's complete when each of its flashes, and the first of the next cycle, was seen whole. So three cycles can take over four periods to record.
- The pattern's words, and the flash that `measured` begins with, are those of the listed rhythm if each length and the period were measured within a sample of it. Otherwise lengths are rounded to 0.05 s for this purpose, if that's within a sample, and within half a sample for the period. The `measured` lengths and the verdict are never rounded.
- However wide the tolerances are, a cycle is faulty if its flashes take a whole listed period or more, from the start of the first to the end of the last.
- The good cycles needn't be consecutive, or within tolerance of each other.
- One in ten of the good and faulty cycles may be faulty, so a glint doesn't spoil a long recording, and a short one has to be faultless.
- A flash is seen whole if it's no more than `timing` shorter than this light's own average one, whatever is listed.
- Each flash has to be seen whole at least half of the time, or the verdict is `unclear`.
- A graze of a single sample can't be told from measuring error. So at the finest tolerances, a wave can now and then make a cycle faulty.
- A flash that's longer than the listed one and its tolerance makes its cycle faulty, even if a wave hid others. So do pieces that together span that long.
- A complete cycle that's out of tolerance is set aside if a wave could have grazed it: that is, if each wrong length would be right with the flashes at its own ends as long as they usually are. "Usually" means at least half of the times that they're seen whole and in one piece.
- `measured` is the average of the cycles whose flashes were all seen whole. Those that begin or end with a piece of a split flash are left out, if there are others.
- Light within twice the timing tolerance of where a flash is expected is taken for a piece of that flash. Anywhere else it's an extra flash.
- Two measured flashes that together span no more than one listed flash and `timing` may be pieces of it, so neither sets where a cycle begins.
- An extra or long flash makes every cycle that it shines in faulty, as when a lamp sticks on. If it only begins up to twice the timing tolerance before a cycle does, the cycle before isn't blamed.
- A cycle that the recording cuts short isn't reported, unless it has a fault. That goes for one with lost samples too.
- A light fails for its pattern only after the agreed number of complete cycles of that other pattern, and as many faulty ones, with a clear view for one whole listed period. A cycle with a lost sample is neither complete nor in clear view. Until then the verdict is `unclear`.
- A light with the listed pattern fails once the agreed number of its cycles are faulty, if that's more than one in ten. But while one of the limits on waves keeps it from passing, it's `unclear`. A flash that's too long counts there as not seen whole.
- A light that shows no flash at all fails once it has had time for the agreed cycles. That includes one that's stuck on. If samples were lost, a stretch between gaps only counts if the listed light would have had to show a whole flash in it.
- If a recording ends with no flash for two periods and ten seconds, the light doesn't pass. Lost time doesn't count, and nor does any of it if gaps took every flash that was due.
- If the same flash of every few periods is missing at least three times running, and more regularly than the other waves make likely, the light doesn't pass. A real swell sometimes does that by chance, until that flash is seen. The samples are those of a light with a longer rhythm, so it fails once that rhythm is confirmed. The same goes for a flash that the swell clips on time, or more often than not. Once a gap has taken a flash, the misses of a whole pause are left out of how rough the sea is taken to be.
- Another pattern isn't reported if it's just the listed flashes, split or clipped in only one or two of its complete cycles. Those are taken for waves.
- For rule 16, a flash is missing if it wasn't seen whole, even before the first that was measured. A pause that a gap or an end of the recording cuts isn't one of the three times, but a whole flash in it still clears the light. The 20 s is taken to the nearest flash. The interval may be a flash longer or shorter each time that the pause is lost, or the flashes come back off the beat.
- If the first measured flash is too short to be whole, it counts as a miss, and can begin a row of them.
- Daylight is followed at up to twice the `contrast` per second. A faster change can cost a cycle, and so can a slower one if the noise is over about a quarter of the `contrast` from peak to peak. A change of a whole `contrast` within 0.25 s is the lamp's, and so is one that gets that far ahead of the daylight. A fast rise that's followed by a fast fall is a flash.
- A glint or a dropout of a single sample is ignored. A flash is timed at half its height.
- A flash that the recording starts in isn't reported, and nor is one that ends in about its last tenth of a second.
- A check is refused if a tolerance is under two samples, if a listed flash or eclipse is under three, or if the rhythm repeats a shorter one to within twice the timing tolerance and two samples. Those reasons come before the one about half of the shortest flash.
- A pattern isn't found if it has over 64 flashes, or would have over 100,000 in the whole recording.
- With `contrast=auto` the server listens in rounds of two listed periods, or 10 s if that's longer. After each, it chooses from all the samples so far, and after five with no choice it gives up, with `verdict unclear`.
- The contrast is from a third to two thirds of the height of the dimmest flash that counts. Without noise or changing daylight it's half, rounded up.
- A flash counts if it was seen to switch on and off, and its height is at least 20 and four times the noise from peak to peak. It never counts if it's shorter than 0.1 s or three samples, or its height is under 10 or twice the noise. Noise and slowly changing daylight never count.
- `contrast=auto` is refused for a listed period of over 60 s. Every other reason comes first.
- For the choice, a flash that a wave dims for part of its length has the height of its brighter end. One that's dimmed throughout is a dim flash. So is a patch of sunshine that comes and goes within about a third of a second each way.
- For the choice, glints and dropouts aren't noise, unless they're in most stretches of 0.1 s or eight samples, whichever is longer. A gap of one or two samples isn't an eclipse.
- The rounds without light are part of the recording, so their flashes count as hidden. A light that appears late has to be recorded for at least as long again.
- A flash is left out if it starts under 0.2 s after a gap, or ends under about 0.1 s before one. One that had ended in time, and wasn't yet sent, is sent in reply to `lost`.
- A flash that isn't seen whole is lost, and not missed, if it was due within 0.2 s and `timing` of a gap.
- Gaps that are under 0.4 s apart count as one, and the samples between them as lost.
- A light keeps time through a gap. It may drift as far as the tolerances allow, from the last light that was seen before it to the first after, even if waves hid or clipped the flashes next to it.
- Behind a wave, a light keeps its own time. From each flash that's seen, whole or in part, to the next, it may be off by one and a half times `timing`, and for each cycle by twice as much as its complete cycles differ from its period on average.
- If the gaps could have made the measured flashes out of the listed rhythm, no other pattern is reported, and the light doesn't fail.
