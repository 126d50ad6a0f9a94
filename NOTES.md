# Notes

## Open questions about the spec

- **May a light pass if some complete cycles were out of tolerance?** The spec only says what a pass needs. Here one in ten may be, so that a glint doesn't spoil a long recording, and a short one has to be faultless.
- **How much may be blamed on waves?** The spec only rules out a flash that's missing from every cycle. Here each flash has to be seen whole at least half of the time, or the verdict is `unclear`.
- **What if a flash is missing from exactly every third cycle, or every tenth?** That may be a very regular swell, or a light with a longer rhythm, such as nine quick flashes and a pause where continuous ones are listed. The samples are the same, so such a light doesn't pass.

## Rules that must always hold

1. A light passes only after the agreed number of complete cycles fall within tolerance.
2. A flash that's missing from every cycle is never excused as a wave.
3. The pattern found is the same wherever in the cycle the recording starts.
4. A wave only takes light away. It doesn't count against a good light, and it doesn't excuse an extra flash or a long one.
5. Changing daylight isn't taken for a flash, and doesn't hide one.
6. One crew's samples never affect another crew's verdict.
