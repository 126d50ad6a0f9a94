# Reviews

## 2027-01-07, after `lost N`

Tried on the built server: over 50,000 simulated recordings of 17 rhythms, with waves, gaps of one sample to an hour, and cycles that vary within tolerance; random rhythms from several starts, in noise and changing daylight, with a number and with `contrast=auto`; odd and overlong lines; the largest recordings and the longest listening; and 40 crews at once. None of 8,000 lights with a lasting fault passed, gaps alone failed no good light, nothing panicked, and no check took over 2 s.

Unless it says otherwise, each case uses `rhythm=0.5+(1)+0.5+(1)+0.5+(6.5) timing=0.1 period=0.2 cycles=3 rate=50 contrast=200`, and that rhythm shines. Samples are 3000 in the dark or behind a wave, and 3400 in a flash. The first cycle begins at 2 s, and a change shows at the first sample that isn't before it.

### Bugs

**1. A good light fails when there's a wave near a long gap.**

- Input: the last eclipse lasts 6.502 s, so the period is a steady 10.002 s. Waves hide 3 to 4.5 s and 13 to 14.5 s. Twenty lines of `lost 3000` take the place of 30 s to 1230 s. `end` after 1280 s.
- Right: no faulty cycle, and a pass on the four cycles after the gap. Every length is within 2 ms of the listed one. NOTES.md says that a wave doesn't count against a good light (rule 4), and that a light may drift through a gap as far as the tolerances allow. The same light passes with the waves alone, and with the gap alone.
- Got: cycles 0, 2.26, 12.26 and 22.26 `faulty`, and `verdict fail 4 of 8 cycles out of tolerance`.
- One wave and a minute's gap are enough to lose a pass. Let the six cycles from 32 s on last 10.06 s each, by their last eclipse, with a wave from 13 to 14.5 s, `lost 3000` at 30 s, and `end` after 144 s. That gives `cycle 12 faulty` and `verdict unclear 1 of 7 cycles out of tolerance`. It too passes with either alone.
- How often: good lights whose period varied by up to 0.06 s were run with a wave about every 14 s. With one gap of 30 to 60 s, 6 of 2,000 failed, and with one of 2 to 10 minutes, 29 did. Without the gap, none did.

**2. A fault that was measured is set aside if a gap takes another flash of its cycle, and the light passes.**

- Input: the flash that's due at 23.5 s shines from 23.34 to 23.84 s. `lost 60` takes the place of 24.8 s to 26 s. `end` after 54 s.
- Right: `cycle 22 faulty` and `verdict unclear 1 of 5 cycles out of tolerance`. The server sends `flash 22 0.5` and `flash 23.34 0.5`, so it measured an eclipse of 0.84 s where 0.9 s is the least, and neither a wave nor a gap shortens an eclipse. The ticket and README.md make a cycle with a gap `faulty` if what was measured of it shows a fault. That's the answer with no gap, and with a gap from 28 s to 29 s.
- Got: `cycle 22 hidden` and `verdict pass 4 cycles within tolerance, of 3 needed`.
- With that fault and that gap in each of cycles 42 to 72, and `end` after 84 s, the light still passes. Without the gaps it fails.

**3. Waves alone make a cycle faulty if the hidden cycles run a little slow, though within tolerance.**

- Input: the three cycles from 42 s on last 10.08 s each, by their last eclipse. Waves hide 43 to 44.5 s and 61.9 to 62.8 s. `end` after 104 s.
- Right: cycle 42 `hidden`, and a pass, by rule 4. With no waves, all ten cycles are `good`. Neither README.md nor NOTES.md lists this among the exceptions.
- Got: `cycle 42 faulty` and `verdict unclear 1 of 8 cycles out of tolerance`.
- How often: in the swell of bug 1, with no gap, 4 of 4,000 good lights whose period varied by up to 0.08 s were unclear for cycles out of tolerance. None failed.

### For the owner to decide

README.md or NOTES.md names each of these limits. Each was tried, and could hurt a crew.

A bad light passes:

- **One lost sample excuses a stuck lamp.** It sticks on from 52 s to 75.5 s, and `end` comes after 120 s. That fails, but with `lost 1` at 60 s it passes, though 23 s of unbroken light was seen.
- **A lamp that dies or sticks on near the end passes.** It's dark from 50 s, or lit from 52 s, and `end` comes after 74 s.
- **Gaps over a cardinal's pauses pass it as continuous.** Nine quick flashes every 15 s, listed as `0.3+(0.7)`, pass when a gap of 5.5 s covers each pause. With no gaps, so does a quick light that leaves out four flashes every 30 s, recorded for 66 s.
- **A flash that's out for four cycles running passes,** here the third, from 55 s to 85 s.
- **A lamp that shrinks to a glint passes.** `0.5+(9.5)` is listed with `timing=0.25`, and shines for 0.3 s in 51 cycles and then for 0.06 s in 9.
- **With `contrast=auto`, a faint extra flash that begins after the choice isn't seen.** One of height 100 in every cycle from 38 s on passes.

A good light fails:

- **A regular swell.** A wave that hides the second flash every 30 s gives `verdict fail a cycle has 8 flashes, not 3`. One that takes just its first 0.12 s every 40 s gives `verdict fail a cycle has 12 flashes, not 3`. Random waves did the like to 1 good light in several thousand.
- **Waves that fade the light slowly.** `3+(1)` fails on three waves in 120 s, each of which fades it over 0.8 s and hides an eclipse.

A bad light never fails:

- **One lost sample in each cycle.** `0.5+(1)+0.5+(8)` shines for 200 s, with `lost 1` at 9 s, 19 s and so on, far from any flash that's due. All 19 cycles are `faulty`, and the verdict is `unclear`.
