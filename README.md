# Reading a buoy's flashes

A TCP server that turns light sensor samples into a beacon's flash pattern, and checks it against the listed one, allowing for waves. It keeps nothing, and has no sign-in.

    stet build
    tmp/main --listen 127.0.0.1:9000

The demo plays a crew, first at a good light and then at one that has lost its third flash:

    python3 demo/boat.py 127.0.0.1:9000
    python3 demo/boat.py 127.0.0.1:9000 '0.5+(1)+0.5+(8)'

## The protocol

One connection checks one light, in lines that end in LF or CR LF. Times are in seconds, counted from the first sample. This is the first demo, shortened:

    > check rhythm=0.5+(1)+0.5+(1)+0.5+(6.5) timing=0.1 period=0.2 cycles=3 rate=50 contrast=200
    < ready three flashes every 10 seconds
    > 2987 3012 2995 …
    < flash 2 0.5
    < flash 3.5 0.5
    …
    > end
    < cycle 2 good
    < cycle 12 good
    < cycle 22 hidden
    < cycle 32 good
    < cycle 42 good
    < measured 0.5+(1)+0.5+(1)+0.5+(6.5) period 10
    < pattern three flashes every 10 seconds
    < verdict pass 4 cycles within tolerance, of 3 needed

The first line is `check`, with all of these settings in any order:

| Setting | Meaning |
|-|-|
| `rhythm` | One period as listed: each flash, then its eclipse in brackets. Up to 64 flashes, from any one of them |
| `timing` | How far each flash and each eclipse may be from its listed length. At most half of the shortest flash |
| `period` | How far a whole cycle may be from the listed period |
| `cycles` | How many complete cycles have to be within tolerance, from 2 to 1000 |
| `rate` | Samples per second, evenly spaced, from 10 to 1000 |
| `contrast` | The smallest jump in brightness that is the light. Set it to about half of a flash's height, and above the noise from peak to peak |

Each later line, of up to 64 KiB, is one of these:

| Line | Reply |
|-|-|
| Samples: whole numbers from 0 to 4294967295, with spaces between them | `flash START LENGTH` for each flash, just after it ends |
| `report` | The report so far. The recording goes on |
| `end` | The report, and the connection closes |

A report has a line for each cycle: `good` if it's complete and within tolerance, `hidden` if it's set aside, or else `faulty`. Then come the `measured` rhythm and the `pattern` in words, or just `pattern none`. Its last line is `verdict pass`, `verdict fail` or `verdict unclear`, with the reason. If it's unclear, record for longer, unless a flash was missed too many times in a row (see below).

At 24 hours or 10,000 flashes, the server sends a line that begins with `full`, then the report, and closes. A bad line, a minute's silence or a shutdown gets `error REASON`, and the connection closes. So does a crew that finds no room, with `error the server is full`. NOTES.md has the finer rules.

## What the samples can't settle

A wrong pass is the worst answer, so each of these gets one simple rule. A rule that gives `verdict unclear` only ever replaces a pass.

**A pause can look like a wave.** So a light that's listed with one flash per period only passes once the recording runs at least 60 s past the start of its first measured flash. Until then the report ends:

    verdict unclear record for at least 60 s from the first flash

Lights that are listed with more flashes need no least time. In calm water, a minute shows up a pause that comes every 15 s or sooner, as a cardinal's does. One that comes less often than about every 20 s can still be taken for waves.

**A breakdown can look like a run of waves.** So a light doesn't pass if, anywhere in the recording, the same flash of its rhythm was missed at least five times in a row, and that count times the listed period is at least 30 s. Missed means due, in view and not seen whole. The time before the first measured flash doesn't count. The report ends with the longest such row, or the earliest of the longest, and when its first miss was due:

    verdict unclear a flash was missed 9 times in a row from 115 s

This reason comes before the least time. Recording for longer won't clear it, so **start a new check**, even if you only looked away. A flash that's lost fewer than five times in a row, or for under 30 s, can still be taken for waves.

**A glint can look like a short flash.** So a check is refused if its `timing` is more than half of its shortest listed flash:

    error timing may be at most half of the shortest flash

A tolerance has to be two samples or more, so a flash needs four: 0.3 s flashes take a `rate` of 14 or more. A glint that's in a flash's place, and within tolerance of its length, is still taken for that flash. A shorter one keeps its cycle from being good, but it isn't a miss if it's within `timing` of that flash's average length.

## Accepted limits

- **A wave that fades the light slowly is taken for daylight.** A fade of over about half a second has the same samples. If it hides a whole eclipse, two flashes are measured as one long one, which is a fault. Of simulated good lights in such a swell, 1 in 25 didn't pass for that reason, and 1 in 190 failed.
- **A lamp that dies or sticks on in the last two periods and ten seconds may go unnoticed.**
- **The words for a light that isn't as listed may vary with the start, near a threshold.** Each length is measured up to a sample off, so such a light may get either wording, or be written from either of two flashes. If it repeats a shorter rhythm to within about twice the timing tolerance, it may be found as either. The words are steady for a light that shines as listed, and at 50 samples a second or more, for any light whose lengths are multiples of 0.05 s.
- **A flash that's missing from exactly every Nth cycle blocks a pass,** even if a very regular swell hid it. In a simulated swell whose every wave hid the light, about 1 good light in 125 failed.

## What's proved, and what's only tested

The proofs start from the check and the flashes that were measured, whatever those are, and end at the report's last line.

- **What a pass takes.** The agreed number of cycles have every flash, every eclipse and their period within tolerance of the listed rhythm. No two of them overlap. At most one in ten of the good and faulty cycles is faulty.
- **A least time.** A light that's listed with one flash per period doesn't pass until 60 s after its first measured flash began.
- **A missing flash.** A light that never shows the listed number of flashes within one listed period doesn't pass, however wide the tolerances are. That covers a light that keeps the listed period and lacks a flash. Glints that make up the count don't change that, unless the agreed number of them are as long as a listed flash, to within tolerance. However many there are, each flash has to be seen whole where it's expected at least half of the time.
- **Half a flash.** No accepted check has a tolerance that admits a flash of under half its listed length.
- **Misses in a row.** A light doesn't pass if, after its first measured flash, one flash is missed where it's expected five or more times running, over listed periods that add up to 30 s or more.
- **An extra flash or a long one.** If the pattern has the listed number of flashes, which a pass needs, then each measured flash is within twice the timing tolerance of where one is expected, and no longer than the listed one and its tolerance. If it isn't, each cycle that it shines in is faulty, not counting its first moments, up to twice that tolerance. That includes the cycles that a wave hid or the recording cut short, and pieces that are only too long together. A lamp that's still on when the recording ends hasn't been measured.
- **What a graze excuses.** A complete cycle that's out of tolerance is only set aside if each wrong length would be right with the flashes at its own ends as long as usual.
- **What a failure takes.** A light that flashed only fails with the agreed number of faulty cycles.
- **Where the recording starts.** A rhythm has the same words, and is written the same way, from whichever of its flashes it was found. If it was measured within a sample of the listed one, the listed one is chosen for the words. The rhythm that's chosen is never more than a sample from what was measured.
- **The last line** of a report begins with `verdict pass` for a pass, and for nothing else.

Only tested:

- Measuring the flashes, through noise and changing daylight.
- Finding the pattern, working out where each flash is expected and how long it usually is, and lining those up with the listed ones. The proofs above take these as they come.
- That the same pattern is found and sent wherever a recording starts. That's tested from samples, on random lights that shine as listed, and on others with round lengths. The `measured` lengths can differ by a sample, and the accepted limits above say when more can.
- That a wave doesn't make a cycle faulty, which is tested on waves that cut the light off sharply. The accepted limits and NOTES.md have the exceptions.
- Noticing a flash that's missing from every few listed periods, and that a minute is enough to tell groups of quick flashes from continuous ones.
- Which row of misses a report names, and that the least time and the limit on misses in a row change no verdict but a pass.
- That a good light does pass, in calm water and in a simulated swell, that its cycles may vary anywhere within tolerance, and that a wrong one fails.
- That any samples get a report. The proofs are about the reports that are made, and a panic would close that crew's connection without one.
- The protocol and its other wording: flashes as they occur, `report`, bad lines, silence, shutdown, the largest recordings, a server that has no room for another crew, and that crews who record at once don't affect each other.

All the test recordings are simulated. None came from a real sensor.
