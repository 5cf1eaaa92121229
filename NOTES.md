# Notes

## Open questions about the spec

- **Does a claimed station cover its direction before it's read?** Here it does. Otherwise analysts who claim at the same moment would all be sent the same way.
- **Do second looks go ahead of unread stations?** Here they don't, since the spec gives one order for all available stations. A reading that waits for a second look leaves its direction uncovered, and competes on that.
- **Which look wins?** Here the second does, even if it says "unreadable". The station then contributes nothing, and a location that's left with three stations is withdrawn.
- **Is depth solved for?** Here it's held where the seismologist put it. Four stations would otherwise fit almost any four times exactly, and no reading could look wrong.
- **Is "one station at a time" for each event, or in all?** Here it's in all.

## Rules that must always hold

1. No location is reported from fewer than four stations.
2. Each station contributes at most one reading to an event.
3. A second look goes to a different analyst.
4. Of the stations available to me, I'm offered one in the widest uncovered direction.
5. The location is the grid point that best fits the readings as they stand now.
6. I hold one station at a time, and while I hold it nobody else can claim it or answer for it.
7. An answer that was acknowledged is never lost or rewritten.
