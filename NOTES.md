# Notes

## Open questions about the spec

- **Does a claimed station cover its direction before it's read?** Here it does. Otherwise analysts who claim at the same moment would all be sent the same way.
- **Do second looks go ahead of unread stations?** Here they don't, since the spec gives one order for all available stations. A reading that waits for a second look leaves its direction uncovered, and competes on that.
- **Which look wins?** Here the second does, even if it says "unreadable". The station then contributes nothing, and a location that's left with three stations is withdrawn.
- **Is depth solved for?** Here it's held where the seismologist put it. Four stations would otherwise fit almost any four times exactly, and no reading could look wrong.
- **Is "one station at a time" for each event, or in all?** Here it's in all.

## Rules that must always hold

1. No location is reported from fewer than four stations.
2. Each station contributes at most one reading to an event.
3. A second look goes to a different analyst.
4. Of the stations available to me, I'm offered one in the widest uncovered direction.
5. The location is the grid point that best fits the readings as they stand now.
6. I hold one station at a time, and while I hold it nobody else can claim it or answer for it.
7. An answer that was acknowledged is never lost or rewritten.

## Other rules

- A claim lasts 30 minutes, and another analyst may then take the station over. Until one does, a late answer counts.
- Claiming again gives the station that you hold, without extending your time. On another event, it gets 409 until your claim ends or expires.
- Disabling an account doesn't free its claim, which expires as usual.
- A station that's given back may be offered to the same analyst again.
- Directions are measured from the location, or from the rough position while there's none, in tenths of a degree.
- A station within a metre of that point has no direction, and its `azimuth_deg` is null. It covers none, doesn't narrow `gap_deg`, and is offered after those in an uncovered arc. Its reading counts like any other.
- Within the widest gap, the station farthest from a covered direction comes first, then the nearest, then the first entered.
- A first look that says "unreadable" is final, and leaves that direction uncovered.
- A reading that waits for a second look still counts toward the location. It stops waiting if later readings make it fit, but a second look that's already claimed is accepted.
- There's no third look. A second reading that fits badly stays in the location.
- A second look waits for as long as it takes another analyst to come. Every signed-in account can see the first look.
- With only four readings, a wrong one can pass unnoticed, or get a good one blamed.
- An arrival can't be in the future, or before 1900. It's fitted to the millisecond.
- Of grid points that fit equally well, the one nearest the rough position is the location.
- A station's code is up to 32 capitals, digits, dots and dashes. Two codes may share a position, and count as two stations.
- An event can't be edited or removed. To correct its speed, position or stations, enter it again.
- Seismologists and admins may pick too. They're trusted to give each person one account. Nobody can reset a forgotten password.
