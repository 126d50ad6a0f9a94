# Reading a buoy's flashes

A TCP server that turns light sensor samples into a beacon's flash pattern, and checks it against the listed one, allowing for waves. It keeps nothing, and has no sign-in.

    stet build
    tmp/main --listen 127.0.0.1:9000

The demo plays a crew, first at a good light and then at one that has lost its third flash:

    python3 demo/boat.py 127.0.0.1:9000
    python3 demo/boat.py 127.0.0.1:9000 '0.5+(1)+0.5+(8)'

## The protocol

One connection checks one light, in lines that end in LF or CR LF. Times are in seconds, counted from the first sample. This is the first demo, shortened:

    > check rhythm=0.5+(1)+0.5+(1)+0.5+(6.5) timing=0.1 period=0.2 cycles=3 rate=50 contrast=auto
    < ready three flashes every 10 seconds
    > 2987 3012 2995 …
    < contrast 201
    < flash 2 0.5
    < flash 3.5 0.5
    …
    > end
    < cycle 2 good
    < cycle 12 good
    < cycle 22 hidden
    < cycle 32 good
    < cycle 42 good
    < measured 0.5+(1)+0.5+(1)+0.5+(6.5) period 10
    < pattern three flashes every 10 seconds
    < verdict pass 4 cycles within tolerance, of 3 needed

The first line is `check`, with all of these settings in any order:

| Setting | Meaning |
|-|-|
| `rhythm` | One period as listed: each flash, then its eclipse in brackets. Up to 64 flashes, from any one of them |
| `timing` | How far each flash and each eclipse may be from its listed length. At most half of the shortest flash |
| `period` | How far a whole cycle may be from the listed period |
| `cycles` | How many complete cycles have to be within tolerance, from 2 to 1000 |
| `rate` | Samples per second, evenly spaced, from 10 to 1000 |
| `contrast` | `auto` to let the server choose (see below), or the smallest jump in brightness that is the light. That's about half of a flash's height, and above the noise from peak to peak |

Each later line, of up to 64 KiB, is one of these:

| Line | Reply |
|-|-|
| Samples: whole numbers from 0 to 4294967295, with spaces between them | `flash START LENGTH` for each flash, just after it ends |
| `lost N`: this many samples never arrived, from 1 to a minute's worth (see below) | None, except for a flash that ended just before and wasn't yet sent |
| `report` | The report so far. The recording goes on |
| `end` | The report, and the connection closes |

A report has a line for each cycle: `good` if it's complete and within tolerance, `hidden` if it's set aside, or else `faulty`. Then come the `measured` rhythm and the `pattern` in words, or just `pattern none`. Its last line is `verdict pass`, `verdict fail` or `verdict unclear`, with the reason. If it's unclear, record for longer, unless a flash was missed too many times in a row (see below).

At 24 hours or 10,000 flashes, the server sends a line that begins with `full`, then the report, and closes. A bad line, a minute's silence or a shutdown gets `error REASON`, and the connection closes. So does a crew that finds no room, with `error the server is full`. NOTES.md has the finer rules.

## Letting the server choose the contrast

With `contrast=auto`, the server first listens in rounds of two listed periods, or 10 s if that's longer. At the sample that completes a round, it looks at all the samples so far, and sends one of these:

| Line | Meaning |
|-|-|
| `contrast N` | Some flash counts. The `flash` lines that were held back come next. From then on it's as if the check had said `contrast=N` from its first sample, and N never changes |
| `contrast none` | No flash counts yet, and the server listens on |

The fifth `contrast none` is followed by `pattern none` and `verdict unclear no light stood out from the noise`, and the connection closes. That's no failure, since a dead lamp and a distant one look alike. Until N is chosen, `report` and `end` give `pattern none` and `verdict unclear no contrast has been chosen yet`.

A flash's height is how far it stands above the darkness around it. It counts if it was seen to switch on and off, and its height is at least 20 and four times the noise from peak to peak. It never counts if it's shorter than 0.1 s or three samples, or its height is under 10 or twice the noise. N is about half of the height of the dimmest flash that counts, so a weak flash is measured, and so is a faint extra one.

**The samples can't foretell the rest.** Light that doesn't count, or that only appears or dims after the choice, may be too faint for N. So start a new check if the boat moves off.

A listed period of over 60 s gets `error contrast=auto takes a period of at most 60 s`.

## Marking samples that were lost

When the sensor's link drops out, send `lost N` in place of the N samples. Later times, and the limit of 24 hours, are as if they had arrived. For a gap of over a minute, send several lines in a row.

- A flash that a gap cuts isn't measured, and one within 0.2 s of a gap may be left out too. The brightness may be different afterwards.
- A gap isn't a wave, so a flash that it takes isn't a miss. But nor was it seen, so it doesn't end a row of misses, and lost time isn't part of the minute that a light of one flash needs.
- A cycle with any lost sample is `hidden`, or `faulty` if what was measured of it shows a fault. So a pass takes the agreed number of cycles with no gap.

Any other line whose first word is `lost` gets `error lost takes from 1 to M samples`, where M is 60 times the `rate`. With `contrast=auto`, a gap before the choice gets `error samples were lost before a contrast was chosen`. Both close the connection.

## What the samples can't settle

A wrong pass is the worst answer, so each of these gets one simple rule. A rule that gives `verdict unclear` only ever replaces a pass.

**A pause can look like a wave.** So a light that's listed with one flash per period only passes once the recording runs at least 60 s past the start of its first measured flash, not counting lost time. Until then the report ends:

    verdict unclear record for at least 60 s from the first flash

After that, it doesn't pass while the same three or more flashes in a row have been missing at one steady interval of up to 20 s, at least three times and all through the recording. It makes no difference what else waves hid, or how many flashes a group has:

    verdict unclear three or more flashes in a row go missing every 15 s

If a regular swell did that, record on, since seeing those flashes once clears it. Neither rule is for lights that are listed with more flashes.

A pause can still be taken for waves if it's of one or two flashes, comes less often than every 20 s or at uneven intervals, or only begins partway through. So can one that has been seen in full only twice, so record for 70 s to be sure of a pause that comes every 20 s. Waves next to a pause can put the interval that's named off by a flash.

**A breakdown can look like a run of waves.** So a light doesn't pass if, anywhere in the recording, the same flash of its rhythm was missed at least five times in a row, and that count times the listed period is at least 30 s. Missed means due, in view, clear of gaps and not seen whole. The time before the first measured flash doesn't count. The report ends with the longest such row, or the earliest of the longest, and when its first miss was due:

    verdict unclear a flash was missed 9 times in a row from 115 s

This reason comes before the least time. Recording for longer won't clear it, so **start a new check**, even if you only looked away. A flash that's lost fewer than five times in a row, or for under 30 s, can still be taken for waves.

**A glint can look like a short flash.** So a check is refused if its `timing` is more than half of its shortest listed flash:

    error timing may be at most half of the shortest flash

A tolerance has to be two samples or more, so a flash needs four: 0.3 s flashes take a `rate` of 14 or more. A glint that's in a flash's place, and within tolerance of its length, is still taken for that flash. A shorter one keeps its cycle from being good, but it isn't a miss if it's within `timing` of that flash's average length.

## Accepted limits

- **A lamp has to make three quarters of each change in 0.2 s,** if `contrast` is half of its height. It's then measured in daylight that rises or falls by up to half of the contrast each second. A slower one may be taken for daylight, and get `verdict fail no flash was seen`. **Check it again with a smaller contrast,** which still has to be above the noise. A quarter of its height suits a lamp that takes 0.4 s. If a flash or an eclipse is too short for the lamp to settle, go by the height that the samples show.
- **A wave that fades the light slowly is taken for daylight.** A fade of over about half a second has the same samples. If it hides a whole eclipse, two flashes are measured as one long one, which is a fault. Of simulated good lights in such a swell, 1 in 25 didn't pass for that reason, and 1 in 190 failed.
- **"Seen whole" goes by the light's own average flash,** which may itself be `timing` shorter than listed. So with `timing=0.25`, a 0.5 s flash that usually lasts 0.3 s can shrink to a 0.06 s glint for the last 9 cycles of 60, and the light passes. Those cycles are never good, but they aren't misses.
- **Behind a wave, a light has to keep about the pace that it shows in the clear.** One that changes pace just while several flashes in a row are hidden can get a faulty cycle, if that puts it out by over one and a half times `timing`. Through a gap it may drift as far as the tolerances allow. But a real fault next to a long gap can then make the partly hidden cycles around it faulty too.
- **A gap can hide a fault.** A light that's only wrong where samples were lost, or within about 0.2 s of that, passes on its other cycles. So groups of quick flashes can pass as continuous if gaps take nearly all of their pauses. A flash that's too long isn't a fault if a gap cuts it.
- **A light isn't failed for its pattern without a listed period that's clear of gaps.** If a gap takes a flash from nearly every cycle, the report may have `pattern none`, or in a swell just a part of the rhythm, with `verdict unclear`.
- **A lamp that dies or sticks on in the last two periods and ten seconds may go unnoticed.**
- **The words for a light that isn't as listed may vary with the start, near a threshold.** Each length is measured up to a sample off, so such a light may get either wording, or be written from either of two flashes. If it repeats a shorter rhythm to within about twice the timing tolerance, it may be found as either. The words are steady for a light that shines as listed, and at 50 samples a second or more, for any light whose lengths are multiples of 0.05 s.
- **A flash that's missing from exactly every Nth cycle blocks a pass,** even if a very regular swell hid it. In a simulated swell whose every wave hid the light, about 1 good light in 125 failed.
- **So does one that's split or clipped three times on time, or more often than not.** The samples are those of another rhythm, whose cycles are faulty. "On time" is to within `timing`, so **don't set `timing` wider than the light needs.** With `4.5+(0.5)` and a wave about every 14 s, no simulated good light in 500 failed at `timing=0.5`, and about 1 in 35 did at `timing=2`. With a wave every 7 s, 1 in 5 did at `timing=2`. The other way round, a lamp that cuts a flash short on time can pass while that has been seen only twice.
- **In a rough sea, what the waves left can be taken for the pattern,** if few of the listed cycles were seen whole. Its cycles are then `faulty`, and the verdict is nearly always `unclear`. Of simulated good lights of three flashes, recorded for 70 s with a wave about every 14 s, 1 in 15 got that, and 1 in 500 failed.
- **A graze is measured against the light's usual flash.** A graze is a wave that takes just the start or the end of one. It can make a cycle faulty if most of the flashes are grazed, or if the light's own flashes vary in length. So can one of over half an eclipse, in a sea that marks most flashes. Grazes also move the `measured` average, and while that's out of tolerance the light doesn't pass.

## Limits of the choice

Heights and noise are estimated from the samples, so a flash that's near one of the bounds above can fall on the wrong side of it:

- **At 20 samples a second or fewer, there's little to go on.** At 10, in changing daylight, up to 1 simulated light in 14 of exactly four times the noise didn't count in its first round. If the noise is bell-shaped, a flash of just under twice its range often counts. A burst of noise of under about 20 samples can be taken for a flash, at any rate.
- **Daylight that suddenly changes pace, or swings within a few seconds, can put a height off** if it moves by about that height or more each second. N doesn't allow for daylight either, which is followed at up to 2 N a second, as with a number.
- **A lamp has to make most of its change in 0.2 s, and then hold steady.** A slow one that's still brightening when its flash ends is measured low, or not at all. If the server then finds no light, give a number.

## What's proved, and what's only tested

The proofs about verdicts start from the check, the gaps and the flashes that were measured, whatever those are, and end at the report's last line. They take as given where the server expects each flash, and how long it usually is. They guard against a wrong pass, and don't show that a cycle that's called faulty has a fault, or that a good light passes. The accepted limits above say where those can go wrong.

- **What a pass takes.** The agreed number of cycles have every flash, every eclipse and their period within tolerance of the listed rhythm. No two of them overlap. At most one in ten of the good and faulty cycles is faulty.
- **A least time.** A light that's listed with one flash per period doesn't pass until 60 s after its first measured flash began, plus the time lost since then.
- **A steady pause.** Nor does it pass if the same three flashes in a row are never seen whole where they're expected, at an interval of a whole number of its periods and up to 20 s, and all three were missed at least three times. A miss within about a second of either end of the recording is left out of that count.
- **A missing flash.** A light that never shows the listed number of flashes within one listed period doesn't pass, however wide the tolerances are. Glints can only make up the count if there's one for each agreed cycle, and each is as long as a listed flash, to within tolerance.
- **Seen half of the time.** For a pass, each flash has to be seen whole at least half of the times that it's expected, not counting those in or near a gap.
- **Half a flash.** No accepted check has a tolerance that admits a flash of under half its listed length.
- **Misses in a row.** A light doesn't pass if, after its first measured flash, one flash is missed where it's expected five or more times running, over listed periods that add up to 30 s or more. A gap between those misses doesn't change that.
- **An extra flash or a long one.** A measured flash is extra if it's over twice `timing` from where one is expected. It's long if it lasts over `timing` more than listed, alone or with its other pieces. Either makes each cycle that it shines in faulty, even one that's partly hidden or cut short. If it begins up to twice `timing` before a cycle does, the cycle before may be spared. This holds whenever the pattern has the listed number of flashes, which a pass needs. A lamp that's still on when the recording ends, or when a gap begins, hasn't been measured.
- **A short eclipse.** If two flashes in a row are seen whole, and the eclipse between them is over `timing` shorter than listed, its cycle is faulty, even one that's partly hidden, lost or cut short. This too holds whenever the pattern has the listed number of flashes. Telling which flashes are whole is only tested.
- **What a graze excuses.** A complete cycle that has no gap and is out of tolerance is only set aside if each wrong length would be right with the flashes at its own ends as long as usual. Telling which cycles are complete is only tested.
- **What a failure takes.** A light that flashed doesn't fail until the agreed number of its cycles are called faulty.
- **Where the recording starts.** A rhythm has the same words, and is written the same way, from whichever of its flashes it was found. If it was measured within a sample of the listed one, the listed one is chosen for the words. The rhythm that's chosen is never more than a sample from what was measured.
- **The last line** of a report begins with `verdict pass` for a pass, and for nothing else.

With `lost`:

- **No good cycle has a gap,** from the start of its first flash to the end of the one that closes it. All the time that `lost` adds to a recording is in a gap, and a later gap never shortens an earlier one.
- **A gap isn't a wave.** A flash that's expected within 0.2 s and `timing` of a gap is never marked as missed, and no other is marked as lost.

If there are gaps, every failure of a light that flashed is also checked as it's made. It's withheld if the flashes fit the listed rhythm, and gaps explain every one that's missing. Working that out is only tested. The check doesn't apply once a wave has hidden a flash too. That waves and gaps together don't count against a good light is only tested.

With `contrast=auto`:

- **No verdict before the choice.** A report that's made while the server is listening ends with `verdict unclear`.
- **As if it had been given.** Each sample of the listening is kept, in order. The recording that's made of them is the one that N would have made of them one at a time, even if it fills up on the way. Later reports go by the check and the recording.
- **What the choice goes by.** It's made from those samples, the rate and the listed period alone.
- **The longest period.** No accepted check with `contrast=auto` has a period of over 60 s.

Only tested:

- Which flashes count, their heights, and so the value of N. That's tested from any start, through waves, noise and changing daylight.
- When each round ends, and that the connection then sends the `contrast` line and the held flashes and goes on with that recording, however the samples are split and whenever `report` is sent. The longest listening is run on the real server.
- Measuring the flashes of sharp lamps and slow ones, through noise and changing daylight, and which of them a gap leaves out.
- That gaps alone give a light that shines as listed no failure, no faulty cycle and no other pattern. That's tested from samples, with gaps from one sample to a hundred periods.
- That waves and gaps together make no cycle faulty, once the listed pattern is found. That's tested from samples, on lights that change pace in each gap.
- Which other cycles with a gap are faulty, how long `lost N` lasts, and how lost time counts for a light that goes dark or never flashes.
- Finding the pattern, working out where each flash is expected and how long it usually is, and lining those up with the listed ones. The proofs above take these as they come.
- That the same pattern is found and sent wherever a recording starts. That's tested from samples, on random lights that shine as listed, and on others with round lengths. The `measured` lengths can differ by a sample, and the accepted limits above say when more can.
- That a wave doesn't make a cycle faulty. That's tested on waves that cut the light off sharply, and on waves inside a flash at any tolerance that's accepted. The accepted limits and NOTES.md have the known exceptions.
- Noticing a flash that's missing from every few listed periods. So is noticing a steady pause that's off the beat, at either end of the recording or beyond a long gap, and that nothing less is taken for one.
- Which row of misses or interval a report names, and that the least time and the limits on pauses and on misses in a row change no verdict but a pass.
- That a good light does pass, in calm water and in a simulated swell, that its cycles may vary anywhere within tolerance, and that a wrong one fails.
- That any samples get a report. The proofs are about the reports that are made, and a panic would close that crew's connection without one.
- The protocol and its other wording: flashes as they occur, `report`, `lost`, bad lines, silence, shutdown, the largest recordings, a server that has no room for another crew, and that crews who record at once don't affect each other.

All the test recordings are simulated. None came from a real sensor.
