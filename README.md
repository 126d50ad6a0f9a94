# Reading a buoy's flashes

A TCP server that turns light sensor samples into a beacon's flash pattern, and checks it against the listed one, allowing for waves. It keeps nothing, and has no sign-in.

    stet build
    tmp/main --listen 127.0.0.1:9000

The demo plays a crew, first at a good light and then at one that has lost its third flash:

    python3 demo/boat.py 127.0.0.1:9000
    python3 demo/boat.py 127.0.0.1:9000 '0.5+(1)+0.5+(8)'

## The protocol

One connection checks one light, in lines that end in LF or CR LF. Times are in seconds, counted from the first sample. This is the first demo, shortened:

    > check rhythm=0.5+(1)+0.5+(1)+0.5+(6.5) timing=0.1 period=0.2 cycles=3 rate=50 contrast=200
    < ready three flashes every 10 seconds
    > 2987 3012 2995 …
    < flash 2 0.5
    < flash 3.5 0.5
    …
    > end
    < cycle 2 good
    < cycle 12 good
    < cycle 22 hidden
    < cycle 32 good
    < cycle 42 good
    < measured 0.5+(1)+0.5+(1)+0.5+(6.5) period 10
    < pattern three flashes every 10 seconds
    < verdict pass 4 cycles within tolerance, of 3 needed

The first line is `check`, with all of these settings in any order:

| Setting | Meaning |
|-|-|
| `rhythm` | One period as listed: each flash, then its eclipse in brackets. Up to 64 flashes, from any one of them |
| `timing` | How far each flash and each eclipse may be from its listed length |
| `period` | How far a whole cycle may be from the listed period |
| `cycles` | How many complete cycles have to be within tolerance, from 2 to 1000 |
| `rate` | Samples per second, evenly spaced, from 10 to 1000 |
| `contrast` | The smallest jump in brightness that is the light. Set it to about half of a flash's height, and above the noise from peak to peak |

Each later line, of up to 64 KiB, is one of these:

| Line | Reply |
|-|-|
| Samples: whole numbers from 0 to 4294967295, with spaces between them | `flash START LENGTH` for each flash, just after it ends |
| `report` | The report so far. The recording goes on |
| `end` | The report, and the connection closes |

A report has a line for each cycle: `good` if it's complete and within tolerance, `hidden` if it's set aside, or else `faulty`. Then come the `measured` rhythm and the `pattern` in words, or just `pattern none`. Its last line is `verdict pass`, `verdict fail` or `verdict unclear`, with the reason. If it's unclear, record for longer.

At 24 hours or 10,000 flashes, the server sends a line that begins with `full`, then the report, and closes. A bad line, a minute's silence or a shutdown gets `error REASON`, and the connection closes. NOTES.md has the finer rules.

## What's proved, and what's only tested

Proved, of whatever flashes were measured:

- A light passes only if the agreed number of cycles have every flash, every eclipse and their period within tolerance of the listed rhythm. That no two of those cycles share a flash is checked on every call.
- A light that always takes longer than the listed period and its tolerance to show the listed number of flashes never passes. A flash that's missing from every cycle has that effect, if the period's tolerance is shorter than a flash and its eclipse. Other cases are only tested.
- A rhythm is written the same way from whichever of its flashes it was found.

Only tested:

- Measuring the flashes, through noise and changing daylight.
- Finding the pattern, and so that the same one is found wherever a recording starts. Measured lengths can differ by a sample.
- Telling hidden cycles from faulty ones, and noticing a flash that's missing from every few listed periods.
- That a good light does pass, in calm water and in a simulated swell, and that a wrong one fails.
- The protocol and its wording, the largest recordings, and many crews at once.

All the test recordings are simulated. None came from a real sensor.
