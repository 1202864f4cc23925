# Notes

## Open questions
- SPEC.md doesn't say how a row of stakes gets onto ice that nobody has probed. If planting were as
  risky as walking, stakes could only describe ground already crossed. So the surveyor leaves the
  heavy sledge as an anchor and skis out on a rope, which is safe and says nothing about the snow.

## Rules that must always hold
1. A crevasse lies only where the ice is stretching, and runs across that stretch.
2. My stakes show the same flow that opened the crevasses, and only after a night on the ice.
3. My probe always tells me the square's true snow thickness.
4. I can plant only the stakes that I carry or have recovered, and none appears or vanishes.
5. Snow bridges weaken in the afternoon. I fall only through one that's too thin for the hour, and
   never through a square that I've probed.
6. Every instrument can be reached and serviced, with a safe way home, within one day.
7. The map shows me nothing that I haven't found out, until the season is over.
