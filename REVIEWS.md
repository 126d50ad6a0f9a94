# Reviews

Each review says what the program did on its day. The six bugs below have since been fixed, and so has the wave that excuses a short eclipse. README.md has the limits that are left.

## 2027-01-07, after `lost N`

Tried on the built server: over 50,000 simulated recordings of 17 rhythms, with waves, gaps of one sample to an hour, and cycles that vary within tolerance; random rhythms from several starts, in noise and changing daylight, with a number and with `contrast=auto`; odd and overlong lines; the largest recordings and the longest listening; and 40 crews at once. None of 8,000 lights with a lasting fault passed, gaps alone failed no good light, nothing panicked, and no check took over 2 s.

Unless it says otherwise, each case uses `rhythm=0.5+(1)+0.5+(1)+0.5+(6.5) timing=0.1 period=0.2 cycles=3 rate=50 contrast=200`, and that rhythm shines. Samples are 3000 in the dark or behind a wave, and 3400 in a flash. The first cycle begins at 2 s, and a change shows at the first sample that isn't before it.

### Bugs

**1. A good light fails when there's a wave near a long gap.**

- Input: the last eclipse lasts 6.502 s, so the period is a steady 10.002 s. Waves hide 3 to 4.5 s and 13 to 14.5 s. Twenty lines of `lost 3000` take the place of 30 s to 1230 s. `end` after 1280 s.
- Right: no faulty cycle, and a pass on the four cycles after the gap. Every length is within 2 ms of the listed one. NOTES.md says that a wave doesn't count against a good light (rule 4), and that a light may drift through a gap as far as the tolerances allow. The same light passes with the waves alone, and with the gap alone.
- Got: cycles 0, 2.26, 12.26 and 22.26 `faulty`, and `verdict fail 4 of 8 cycles out of tolerance`.
- One wave and a minute's gap are enough to lose a pass. Let the six cycles from 32 s on last 10.06 s each, by their last eclipse, with a wave from 13 to 14.5 s, `lost 3000` at 30 s, and `end` after 144 s. That gives `cycle 12 faulty` and `verdict unclear 1 of 7 cycles out of tolerance`. It too passes with either alone.
- How often: good lights whose period varied by up to 0.06 s were run with a wave about every 14 s. With one gap of 30 to 60 s, 6 of 2,000 failed, and with one of 2 to 10 minutes, 29 did. Without the gap, none did.

**2. A fault that was measured is set aside if a gap takes another flash of its cycle, and the light passes.**

- Input: the flash that's due at 23.5 s shines from 23.34 to 23.84 s. `lost 60` takes the place of 24.8 s to 26 s. `end` after 54 s.
- Right: `cycle 22 faulty` and `verdict unclear 1 of 5 cycles out of tolerance`. The server sends `flash 22 0.5` and `flash 23.34 0.5`, so it measured an eclipse of 0.84 s where 0.9 s is the least, and neither a wave nor a gap shortens an eclipse. The ticket and README.md make a cycle with a gap `faulty` if what was measured of it shows a fault. That's the answer with no gap, and with a gap from 28 s to 29 s.
- Got: `cycle 22 hidden` and `verdict pass 4 cycles within tolerance, of 3 needed`.
- With that fault and that gap in each of cycles 42 to 72, and `end` after 84 s, the light still passes. Without the gaps it fails.

**3. Waves alone make a cycle faulty if the hidden cycles run a little slow, though within tolerance.**

- Input: the three cycles from 42 s on last 10.08 s each, by their last eclipse. Waves hide 43 to 44.5 s and 61.9 to 62.8 s. `end` after 104 s.
- Right: cycle 42 `hidden`, and a pass, by rule 4. With no waves, all ten cycles are `good`. Neither README.md nor NOTES.md lists this among the exceptions.
- Got: `cycle 42 faulty` and `verdict unclear 1 of 8 cycles out of tolerance`.
- How often: in the swell of bug 1, with no gap, 4 of 4,000 good lights whose period varied by up to 0.08 s were unclear for cycles out of tolerance. None failed.

### For the owner to decide

README.md or NOTES.md names each of these limits. Each was tried, and could hurt a crew.

A bad light passes:

- **One lost sample excuses a stuck lamp.** It sticks on from 52 s to 75.5 s, and `end` comes after 120 s. That fails, but with `lost 1` at 60 s it passes, though 23 s of unbroken light was seen.
- **A lamp that dies or sticks on near the end passes.** It's dark from 50 s, or lit from 52 s, and `end` comes after 74 s.
- **Gaps over a cardinal's pauses pass it as continuous.** Nine quick flashes every 15 s, listed as `0.3+(0.7)`, pass when a gap of 5.5 s covers each pause. With no gaps, so does a quick light that leaves out four flashes every 30 s, recorded for 66 s.
- **A flash that's out for four cycles running passes,** here the third, from 55 s to 85 s.
- **A lamp that shrinks to a glint passes.** `0.5+(9.5)` is listed with `timing=0.25`, and shines for 0.3 s in 51 cycles and then for 0.06 s in 9.
- **With `contrast=auto`, a faint extra flash that begins after the choice isn't seen.** One of height 100 in every cycle from 38 s on passes.

A good light fails:

- **A regular swell.** A wave that hides the second flash every 30 s gives `verdict fail a cycle has 8 flashes, not 3`. One that takes just its first 0.12 s every 40 s gives `verdict fail a cycle has 12 flashes, not 3`. Random waves did the like to 1 good light in several thousand.
- **Waves that fade the light slowly.** `3+(1)` fails on three waves in 120 s, each of which fades it over 0.8 s and hides an eclipse.

A bad light never fails:

- **One lost sample in each cycle.** `0.5+(1)+0.5+(8)` shines for 200 s, with `lost 1` at 9 s, 19 s and so on, far from any flash that's due. All 19 cycles are `faulty`, and the verdict is `unclear`.

## 2027-01-07, a second look

This looked where the review above didn't, and its three bugs are still open. Tried on the built server, in over 200,000 simulated recordings: groups of flashes listed as continuous, in calm water and with a few waves; 33 common rhythms at tolerances up to the widest allowed; one wave at each place in a cycle; slow lamps, a rolling buoy, glints, clouds and steep daylight; 60,000 hostile mixes of jitter, waves and gaps; odd numbers and settings; sending on after `end` and `full`; and twelve callers that kept asking for the largest report. Every accepted recording got a verdict, nothing panicked, and those callers delayed another crew by under 3 s.

The cases have the same defaults as above.

### Bugs

**1. One wave passes a west cardinal as a north one.**

- Input: `rhythm=0.3+(0.7)` is listed. Groups of nine such flashes shine every 15 s, beginning at -6 s, 9 s, 24 s and so on. A wave hides 23.9 to 24.5 s, which is one flash. `end` after 66 s.
- Right: no pass. The same six flashes were missing from every 15 s, four times running, and the wave took just one other. SPEC.md never excuses a flash that's missing from every cycle, and NOTES.md blocks a pass for one that's missing "at least three times running, and more regularly than the other waves make likely". README.md only vouches for a minute in calm water, but doesn't warn that one wave undoes it. With no wave it's `verdict fail a cycle has 9 flashes, not 1`.
- Got: `pattern one flash every second` and `verdict pass`.
- How often: 1,000 recordings were made of each kind, from random starts, with waves of 0.5 to 2 s. In 68 s, 22 passed with one wave, 193 with three and 386 with five. In 120 s, 10 passed with nine waves, and 113 with sixteen. The east and south cardinals never passed, and nor did the very quick west one.
- Calm water is enough if a group has over 64 flashes. With `rhythm=0.1+(0.1) timing=0.04 period=0.04`, let 65 such flashes shine every 15 s, and `end` after 66 s. That gives `verdict pass 274 cycles within tolerance, of 3 needed`, though README.md says that a minute shows up such a pause. With 64 it fails.

**2. A good light with a slow lamp fails in gently changing daylight.**

- Input: at each sample the lamp's light moves an eighth of the way to 400 in a flash, or to 0 in an eclipse, as a filament's might. So it makes three quarters of its change in 0.2 s. Each sample is that light plus the daylight, rounded. The daylight begins at 30000, and rises by 2 a sample. `end` after 54 s.
- Right: a pass. Changing daylight doesn't hide a flash (rule 5), and this is a quarter of the pace that NOTES.md says is followed, with no noise. The contrast is half of the flash's height, as README.md advises. The light passes in steady daylight. README.md's limit on slow lamps is only about `contrast=auto`, and its advice there is to give a number.
- Got: no `flash` line, and `verdict fail no flash was seen`.
- A lamp that moves a sixth of the way gets the same if the daylight rises by 6 a sample, where a sharp lamp passes. With the slower lamp, `0.3+(0.7)` gets it even in steady daylight, and passes with `contrast=100` or `auto`.

**3. One short wave in a long flash fails a perfect light, if `timing` is wide.**

- Input: `rhythm=4.5+(0.5) timing=0.5 cycles=2`, and that rhythm shines. A wave hides 16 to 16.2 s. `end` after 66 s.
- Right: no faulty cycle, and a pass, by rule 4. The wave is sharp, and every cycle is exactly as listed. With `timing=0.1` the same samples give cycles 7 and 12 as `hidden`, and a pass.
- Got: `cycle 12 faulty`, `cycle 16.2 faulty` and `verdict fail 2 of 12 cycles out of tolerance`. With `cycles=3` it's `unclear`.
- With `cycles=3`, two waves are enough: `rhythm=3+(1) timing=1`, with waves from 12 to 12.6 s and 40 to 40.6 s, gives `verdict fail 4 of 17 cycles out of tolerance`.
- A wave near the start of a flash can cost the pass at an ordinary tolerance. `rhythm=2+(8) timing=0.2`, with a wave from 22.06 to 22.2 s, gives `cycle 22 faulty`, `cycle 22.2 good` and `verdict unclear 1 of 7 cycles out of tolerance`.
- How often: `3+(1)` was run 400 times at each tolerance, for 68 s with a wave about every 14 s. With `timing` at 0.25 none had a faulty cycle, at 0.5 there were 11, and at 1 there were 183, of which 15 failed.

### For the owner to decide

NOTES.md allows each of these. Each was tried, and could hurt a crew.

- **A wave excuses a measured fault elsewhere in its cycle.** The second flash comes 0.16 s early in cycles 42 to 72, which leaves an eclipse of 0.84 s, and `end` comes after 124 s. That fails. If waves hide the third flash of cycles 42 and 62 and the first of 52 and 72, all four are `hidden` and the light passes, though two of those short eclipses were seen from end to end. Bug 2 of the review above is the same with a gap.
- **Daylight that's too fast can fail a good light,** where NOTES.md only says that it "can cost a cycle". In daylight that rises by 600 a second, `2+(8)` gives `verdict fail a flash lasts 0.94 s, not 2 s`. Nothing tells the crew that the daylight wasn't followed.
