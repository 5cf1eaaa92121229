# Notes

## Open questions about the spec

- **Are two codes at one position two stations?** Here they are. So four channels of one site give a location, which is just the rough position, with a misfit of 0 and a `gap_deg` of 360. The alternative is to refuse such an event, or to count sites.
- **Should a location from just four readings be marked as unchecked?** Here it isn't. In 100 trials with one of four readings 3 s late, that reading passed in 65, a good one was doubted in 67, and the location was typically 11 km out. An event that ends with four readings stays that way.
- **Should a first "unreadable" get a second look?** Here it's final, and leaves that direction uncovered. One slip leaves an event of four stations without a location for good. An analyst can't skip a station instead, since one that's given back is offered to them again if nothing else has changed.
- **Should a second look be blind?** Here every signed-in account can see the first look, and its residual.
- **Who removes an admin, or resets a password?** Here nobody can. An admin who leaves keeps their access. Someone who forgets their password needs a second account, and can then be given their own readings to check.
- **When should a station right above the event be offered?** Here it's after those in an uncovered arc, since it's in no direction, although it's the nearest. One that's only a few metres away has a direction like any other, however rough the position is.
- **Does a claimed station cover its direction before it's read?** Here it does. Otherwise analysts who claim at the same moment would all be sent the same way.
- **Do second looks go ahead of unread stations?** Here they don't, since the spec gives one order for all available stations. A reading that waits for a second look leaves its direction uncovered, and competes on that.
- **Which look wins?** Here the second does, even if it says "unreadable". The station then contributes nothing, and a location that's left with three stations is withdrawn.
- **Is depth solved for?** Here it's held where the seismologist put it. Four stations would otherwise fit almost any four times exactly, and no reading could look wrong.
- **Is "one station at a time" for each event, or in all?** Here it's in all.

## Rules that must always hold

1. No location is reported from fewer than four stations.
2. Each station contributes at most one reading to an event.
3. A second look goes to a different analyst.
4. Of the stations available to me, I'm offered one in the widest uncovered direction.
5. The location is the grid point that best fits the readings as they stand now.
6. I hold one station at a time, and while I hold it nobody else can claim it or answer for it.
7. An answer that was acknowledged is never lost or rewritten.

## Other rules

- A claim lasts 30 minutes, and another analyst may then take the station over. A late answer still counts, until the station is taken over or its holder claims another one.
- While your claim lasts, claiming again gives the same station without extending your time, and on another event it gets 409. Once it has expired, you're offered a station afresh.
- Disabling an account doesn't free its claim, which expires as usual.
- Directions are measured from the location, or from the rough position while there's none, in tenths of a degree.
- A station within a metre of that point has no direction, and its `azimuth_deg` is null. It covers none, and doesn't narrow `gap_deg`. Its reading counts like any other.
- Within the widest gap, the station farthest from a covered direction comes first, then the nearest, then the first entered.
- A reading that waits for a second look still counts toward the location. It stops waiting if later readings make it fit, but a second look that's already claimed is accepted.
- There's no third look. A second reading that fits badly stays in the location.
- A second look waits for as long as it takes another analyst to come.
- An arrival can't be in the future, or before 1900. It's kept to the microsecond, and fitted to the millisecond. Leap seconds aren't counted, so arrivals on either side of one are a second too close.
- Of grid points that fit equally well, the one nearest the rough position is the location.
- A station's code is up to 32 capitals, digits, dots and dashes.
- An event can't be edited or removed. To correct its speed, position or stations, enter it again.
- Seismologists and admins may pick too. They're trusted to give each person one account.
