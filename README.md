# Reading a buoy's flashes

Every navigation light has a listed rhythm, such as three flashes every ten seconds, and a crew has to confirm it after servicing. The crew streams a light sensor's samples to this TCP server from their boat. The server measures the flashes, allows for waves and daylight, and says whether the light passes. It keeps nothing, and has no sign-in.

## Try it

This starts the server, plays a crew at a good light and then at one that has lost its third flash, and stops the server.

    stet build
    tmp/main --listen 127.0.0.1:9000 &
    sleep 1
    python3 demo/boat.py 127.0.0.1:9000
    python3 demo/boat.py 127.0.0.1:9000 '0.5+(1)+0.5+(8)'
    kill $!

Here is the first check, shortened. The crew sends the lines marked `>`, and the demo prints the replies.

    > check rhythm=0.5+(1)+0.5+(1)+0.5+(6.5) timing=0.1 period=0.2 cycles=3 rate=50 contrast=auto
    < ready three flashes every 10 seconds
    > 2978 3023 3020 …
    < contrast 202
    < flash 2 0.5
    < flash 3.5 0.5
    …
    > end
    < cycle 2 good
    < cycle 12 good
    < cycle 22 hidden
    < cycle 32 good
    < cycle 42 good
    < measured 0.5+(1)+0.5+(1)+0.5+(6.5) period 10
    < pattern three flashes every 10 seconds
    < verdict pass 4 cycles within tolerance, of 3 needed

## Words used here

- An **eclipse** is the darkness after a flash. A flash's **height** is how far it stands above that darkness.
- The **pattern** is the rhythm that the server finds, which may not be the listed one.
- A flash is **seen whole** if it's no more than the `timing` tolerance shorter than this light's average one. A wave **grazes** a flash if it takes just the start or the end.
- A **cycle** is one round of the pattern, from after its longest eclipse. It's **complete** if each of its flashes, and the first of the next cycle, was seen whole. So three cycles can take over four periods to record.
- A **gap** is a time whose samples were lost.
- A flash is **in view** unless it's due within about a second of either end of the recording. It's **missed** if it's due, in view, clear of gaps and not seen whole.

## Check a light

Open one connection for each light, and send lines that end in LF or CR LF. Times are in seconds from the first sample. The first line is `check`, with all of these settings in any order.

| Setting | Meaning |
|-|-|
| `rhythm` | This is one listed period of up to 64 flashes, from any one of them. Write each flash, and then its eclipse in brackets. |
| `timing` | Each flash and each eclipse may be this far from its listed length. It may be at most half of the shortest flash. |
| `period` | A whole cycle may be this far from the listed period. |
| `cycles` | A pass takes this many complete cycles within tolerance, from 2 to 1000. |
| `rate` | The sensor takes this many evenly spaced samples a second, from 10 to 1000. |
| `contrast` | A jump in brightness of this size is the light. Give about half of a flash's height, and more than the noise from peak to peak, or give `auto`. |

A tolerance has to be two samples or more, so a flash needs four: 0.3 s flashes take a `rate` of 14 or more. Each later line may have up to 64 KiB.

| Send | What happens |
|-|-|
| Samples, as whole numbers from 0 to 4294967295 with spaces between them | The server sends `flash START LENGTH` just after each flash ends. |
| `lost N` | The server notes that N samples never arrived. |
| `report` | The server sends the report so far, and the recording goes on. |
| `end` | The server sends the report, and closes. |

A report calls each cycle `good` if it's complete and within tolerance, `hidden` if it's set aside for a wave or a gap, and otherwise `faulty`. Then come the `measured` rhythm and the `pattern` in words, or just `pattern none`. The last line is `verdict pass`, `verdict fail` or `verdict unclear`, with the reason.

At 24 hours or 10,000 flashes, the server sends a line that begins with `full`, then the report, and closes. A bad line, a minute's silence, a shutdown or a server with no room gets `error REASON`, and the connection closes.

### If the verdict is unclear

A wrong pass is the worst answer, so the server says `unclear` when the samples can't settle it. It gives the first of these reasons that applies. The last three only ever replace a pass.

| Reason | What to do |
|-|-|
| `no contrast has been chosen yet` | Record on until `contrast N` arrives. |
| `no light stood out from the noise` | A dead lamp and a distant one look alike. Move closer or give a number for `contrast`, in a new check. |
| `no pattern was seen twice` | Record on. If flashes aren't being measured, start a new check with a smaller `contrast`. |
| `so far …`, with a difference from the list | Record on. The light fails if the difference is confirmed. |
| `no flash was seen after 45.5 s` | See whether the lamp has died or stuck on. If it hasn't, aim the sensor and start a new check. |
| `a flash was hidden more often than it was seen` | Record on, or come back in calmer water. |
| `a flash goes missing every 10 s` | Record on. Seeing that flash once clears it. |
| `1 of 5 cycles out of tolerance` | Record on. One faulty cycle in ten is forgiven. Beyond that, the agreed number of them fails the light. |
| `only 2 cycles within tolerance, of 3 needed` | Record on. |
| `a flash was missed 9 times in a row from 115 s` | **Start a new check,** even if you only looked away, since recording on won't clear it. |
| `record for at least 60 s from the first flash` | Record on. Lost time doesn't count. |
| `three or more flashes in a row go missing every 15 s` | The light may shine in groups. Record on, since seeing those flashes once clears it. |

A breakdown can look like waves. So a light doesn't pass once the same flash has been missed five or more times in a row, over listed periods that add up to 30 s or more. The report names the longest such row, or the earliest of the longest.

A pause can look like a wave too. So a light that's listed with one flash needs a minute, and doesn't pass with a **steady pause**. That means that the same three or more flashes in a row are missing at one interval of up to 20 s, at least three times and all through the recording.

### Letting the server choose the contrast

With `contrast=auto`, which takes a listed period of up to 60 s, the server first listens in rounds of two periods, or 10 s if that's longer. After each round it looks at all the samples so far. If no flash counts, it sends `contrast none`, and after the fifth of those it gives up and closes. Otherwise it sends `contrast N` and the flashes so far, and goes on as if the check had given N from the start.

A flash counts if it was seen to switch on and off, and its height is at least 20 and four times the noise from peak to peak. It never counts if it's shorter than 0.1 s or three samples, or its height is under 10 or twice the noise. N is about half of the height of the dimmest flash that counts, so a faint extra flash is measured too.

### Marking samples that were lost

When the sensor's link drops out, send `lost N` in place of the N samples. N is from 1 to a minute's worth, so send several lines for a longer gap. Any other line that begins with that word is an error. Later times, and the limit of 24 hours, are as if the samples had arrived, and the brightness may be different afterwards. With `contrast=auto`, a gap before the choice is an error.

A flash that a gap cuts isn't measured, and one within 0.2 s of a gap may be left out too. Such a flash isn't missed, but it doesn't end a row of misses either. A cycle with a gap is `hidden`, or `faulty` if what was measured shows a fault.

## Limits

### A bad light can pass

- **A pause can be taken for waves** if it's of one or two flashes, comes less often than every 20 s or at uneven intervals, or begins partway through. So can one that has been seen in full only twice, so record for 70 s to be sure of a pause that comes every 20 s.
- **A light that now and then pauses for about one extra period is taken to be behind waves.** `0.3+(0.7)` can pass when two in five of its eclipses last 1.6 s.
- **A flash can be out for a while.** Under five misses in a row, or under 30 s, can be taken for waves. A lamp that dies or sticks on in the last two periods and ten seconds may go unnoticed. One that cuts a flash short on time can pass while that has been seen only twice.
- **A glint can stand in for a flash** if it's in that flash's place and within tolerance. A shorter one keeps its cycle from being good, but isn't a miss if it's within `timing` of the light's average, which may itself be short. So with `timing=0.25`, a 0.5 s flash that usually lasts 0.3 s can shrink to 0.06 s for the last 9 cycles of 60, and pass.
- **A gap can hide a fault** that's in it or within about 0.2 s of it. Groups of quick flashes can pass as continuous if gaps take nearly all of their pauses. A long flash isn't a fault if a gap cuts it, so one lost sample can excuse a lamp that stuck on for 23 s.
- **A chosen contrast never changes.** Light that didn't count, or that appears or dims later, may be too faint for it. Start a new check if the boat moves off.

### A good light can fail, or not pass

- **A lamp has to make three quarters of each change in 0.2 s,** if `contrast` is half of its height. It's then measured in daylight that changes by up to half of the contrast each second. A slower one may get `verdict fail no flash was seen`. **Check it again with a smaller contrast** that's still above the noise. A quarter of its height suits a lamp that takes 0.4 s. If the lamp has no time to settle, go by the height that the samples show.
- **Daylight that's too fast can fail a good light.** It's followed at up to twice the contrast each second. `2+(8)` fails with `contrast=200` when the daylight rises by 600 a second. `contrast=auto` doesn't allow for daylight, and one faint blip can choose a contrast so low that this happens.
- **A buoy's roll can keep a good light from passing,** if it changes a flash's brightness quickly.
- **A wave that fades the light over more than about half a second is taken for daylight.** If it hides a whole eclipse, two flashes are measured as one long one, which is a fault. In such a simulated swell, 1 good light in 25 didn't pass, and 1 in 190 failed.
- **A flash that's missing from exactly every Nth cycle blocks a pass,** even if a regular swell hid it. In a simulated swell whose every wave hid the light, about 1 good light in 125 failed.
- **A flash that's split or clipped three times on time, or more often than not, blocks a pass too.** "On time" is to within `timing`, so **don't set `timing` wider than the light needs.** With `4.5+(0.5)` and a wave about every 14 s, no simulated light in 500 failed at `timing=0.5`, and about 1 in 35 did at `timing=2`. With a wave every 7 s, 1 in 5 did at `timing=2`.
- **In a rough sea, what the waves left can be taken for the pattern.** Its cycles are then faulty, and the verdict is nearly always unclear. Of simulated lights of three flashes, recorded for 70 s with a wave about every 14 s, 1 in 15 got that, and 1 in 500 failed.
- **A graze can make a cycle faulty** if most flashes are grazed, or the light's own flashes vary in length. So can one of over half an eclipse, in a sea that marks most flashes. Grazes also move the `measured` average, and the light doesn't pass while that's out of tolerance.
- **Behind a wave, a light has to keep about its usual pace.** A change that puts it out by over one and a half times `timing` can make a cycle faulty. Through a gap it may drift as far as the tolerances allow.

### A report can be incomplete or inexact

- **A light isn't failed for its pattern without a listed period that's clear of gaps.** If gaps take a flash from nearly every cycle, the verdict may be unclear, with `pattern none` or, in a swell, just a part of the rhythm.
- **A real fault next to a long gap** can make the partly hidden cycles around it faulty too.
- **Waves next to a steady pause** can put the interval that's named off by a flash.
- **The words for a light that isn't as listed may vary with the start.** Each length is measured up to a sample off, so near a threshold it may get either wording, or be written from either of two flashes. If it repeats a shorter rhythm to within about twice `timing`, it may be found as either. The words are steady for a light that shines as listed, and at 50 samples a second or more, for any whose lengths are multiples of 0.05 s.
- **The period in the words can be rounded twice,** so `period 10.04` can be "every 10.1 seconds".

### The choice of contrast is an estimate

A flash that's near one of the bounds for counting can fall on the wrong side of it.

- **At 20 samples a second or fewer, there's little to go on.** At 10, in changing daylight, up to 1 simulated light in 14 of exactly four times the noise didn't count in its first round. If the noise is bell-shaped, a flash of just under twice its range often counts. Whatever the rate, a burst of noise of under about 20 samples can be taken for a flash.
- **Daylight can put a height off** if it suddenly changes pace or swings within a few seconds, and moves by about that height or more each second.
- **A lamp has to make most of its change in 0.2 s, and then hold steady.** One that's still brightening when its flash ends is measured low, or not at all. If the server finds no light, give a number.

## What's proved

The proofs about verdicts hold for any check, gaps and measured flashes. They take as given where the server expects each flash, and how long it usually is. They guard against a wrong pass. They don't show that a good light passes, or that a cycle that's called faulty has a fault.

A light only passes if all of these hold:

- The agreed number of separate cycles have every flash, every eclipse and their period within tolerance. At most one in ten of the good and faulty cycles is faulty.
- It shows the listed number of flashes within one listed period, however wide the tolerances are. Glints can only make up the count if there's one for each agreed cycle, and each is as long as a listed flash, to within tolerance.
- Each flash is seen whole at least as often as it's missed.
- After the first measured flash, no flash is missed five times running over 30 s or more of listed periods, with or without gaps in between.
- If it's listed with one flash, 60 s of samples have arrived since the first measured flash began. It also has no steady pause whose interval is a whole number of its periods and whose flashes were all missed three times.

These are proved too:

- No good cycle has a gap, up to the end of the flash that closes it. All the time that `lost` adds is in a gap, and a later gap never shortens an earlier one.
- A flash that's expected within 0.2 s and `timing` of a gap is never marked as missed, and no other is marked as lost.
- If the pattern has the listed number of flashes, an extra flash or a long one makes each cycle that it shines in faulty, even one that's partly hidden. A flash is extra if it's over twice `timing` from where one is expected. It's long if it's over `timing` longer than listed, alone or with its other pieces. If it begins up to twice `timing` before a cycle does, the cycle before may be spared. A lamp that's still on when the recording ends or a gap begins hasn't been measured.
- With such a pattern, an eclipse between two whole flashes that's over `timing` too short makes its cycle faulty, whatever else was hidden or lost.
- A complete cycle with no gap is only set aside if each wrong length would be right with the flashes at its own ends as long as usual.
- A light that flashed doesn't fail until the agreed number of its cycles are called faulty.
- No accepted check admits a flash of under half its listed length, or has `contrast=auto` and a period of over 60 s.
- A rhythm has the same words, and is written the same way, from whichever of its flashes it was found. The rhythm that's chosen for the words is within a sample of the measured one, and is the listed one if that's so near.
- A report's last line begins with `verdict pass` for a pass, and for nothing else.
- With `contrast=auto`, every report before the choice is unclear. The choice goes by the samples, the rate and the listed period alone. Each sample is kept, and they make the recording that N would have made, which is what later reports go by.

Each failure of a light that flashed is also checked as it's made. It's withheld if samples were lost, the flashes fit the listed rhythm, and gaps explain every one that's missing. That doesn't apply once a wave has hidden a flash too, and working it out is only tested.

## What's only tested

All the test recordings are simulated, and none came from a real sensor. The tests cover these:

- The server measures sharp lamps and slow ones through noise and changing daylight, and leaves out the right flashes at a gap.
- It finds the pattern, lines it up with the list, and works out where each flash is expected, how long it usually is, which flashes are whole and which cycles are complete.
- It finds the same pattern wherever a recording starts, for random lights that shine as listed and for others with round lengths. The `measured` lengths can differ by a sample.
- A good light passes in calm water and in a swell, its cycles may vary anywhere within tolerance, and a wrong light fails.
- Sharp waves make no cycle faulty, within the limits above and in NOTES.md, even inside a flash at the widest tolerance. Once the listed pattern is found, nor do waves and gaps together, though the light changes pace in each gap.
- Gaps alone, of one sample to a hundred periods, give a light that shines as listed no failure, no faulty cycle and no other pattern.
- `lost N` lasts as long as it says, other cycles with a gap are graded rightly, and lost time doesn't count against a light that goes dark or never flashes.
- The server notices a flash that's missing every few periods. It notices a steady pause that's off the beat, at an end of the recording or beyond a long gap, and takes nothing less for one.
- A report names the right reason, row of misses and interval, and the last three reasons for `unclear` replace nothing but a pass.
- With `contrast=auto`, the right flashes count, N is as described, and the rounds and replies are the same however the samples are split and whenever `report` is sent.
- Any samples get a report. The proofs are about the reports that are made, and a panic would close that crew's connection without one.
- The protocol is as described, up to the largest recordings and the longest listening, and crews who record at once don't affect each other.

`stet prove --thorough` checks the proofs, and `stet test --thorough --scripts` runs the tests. NOTES.md has the finer rules, and AGENTS.md has a map of the code.
