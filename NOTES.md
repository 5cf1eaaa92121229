# Notes

## Open questions about the spec

None.

## Rules that must always hold

1. No location is reported from fewer than four stations. No station is entered or added less than 10 metres from another of its event, so a location rests on at least four different sites. Stations that were stored before that rule are exempt.
2. Each station contributes at most one reading to an event, which is its latest look's.
3. Nobody answers twice for one station. So each further look goes to a different analyst, also after an "unreadable", a password reset or a reopening.
4. Of the stations available to an analyst, they're offered one in the widest uncovered direction.
5. The location is the grid point that best fits the readings as they stand now.
6. An event that was revised or had a station added has the same location and residuals as one that was entered with those settings and stations, and has the same readings.
7. An analyst holds one station at a time, across all events, and while they hold it nobody else can claim it or answer for it.
8. An answer that was acknowledged is never lost or rewritten. Revising an event, adding a station or reopening one never loses or changes an answer, a claim, an earlier revision, or a station's code or position. Of those three, only a revision changes the location.
9. Only a seismologist or an admin reopens a station, and it then waits until it's answered, whatever else happens.
10. A travel time is that of the earliest wave that really reaches the station.
11. Nobody can reset the password of someone of their own role or a higher one.

## Other rules

These are the ones that neither SPEC.md nor README.md gives.

### Claims
- While your claim lasts, claiming again gives the same station, and on another event it gets 409. Once it has expired, you're offered a station afresh.
- A late answer still counts, until the station is taken over or its holder claims another one.
- A claimed station's answer is accepted even if the look is no longer wanted.
- Disabling an account doesn't free its claim, which expires as usual.
- A station that's given back is offered to the same analyst again if nothing else has changed, so nobody can skip one.

### Offers
- Within the widest arc, the station farthest from a covered direction comes first, then the nearest, then the first entered. Second looks don't go ahead of unread stations.
- Directions, in tenths of a degree, and each station's `travel_time_s` and `phase` are from the location, or from the rough position while there's none.
- A station within a metre of that point has no direction, and its `azimuth_deg` is null. It covers none, and doesn't narrow `gap_deg`, but its reading counts like any other. One that's a few metres away has a direction, however rough the position is.

### Looks
- An arrival can't be before 1900. It's kept to the microsecond, and fitted to the millisecond. Leap seconds aren't counted, so arrivals on either side of one are a second too close.
- A second look isn't blind. Every signed-in account can see the earlier looks, and the residual.
- A second look waits for as long as it takes another analyst to come.
- Reopening isn't listed in `revisions`, and a report doesn't tell it from any other wait. Doing it again before the answer gets 200, and changes nothing.

### Events
- A station's code is up to 32 capitals, digits, dots and dashes, and begins with a capital or a digit.
- Any seismologist or admin may revise any event, or add or reopen its stations, whoever entered it and even if it wants no more looks.
- In an event from before the 10-metre rule, two codes at one site don't stop a revision or an addition. The added station still needs a site of its own.
- An event may have any number of revisions. One that changes no value gets 200, and isn't listed.
- A source that's exactly on a boundary is in the layer above, so it sends a head wave along that boundary.
- A head wave that leads the direct wave by less than 0.01 ms in a real crust, or 0.6 ms in the slowest rock that's allowed, may count as a tie, and so as `direct`.

### Accounts
- Seismologists and admins are trusted to give each person one account, and not to log in with a password that they've set for someone else.
- An account keeps its role, its looks and any claim through a password reset, and a disabled one stays disabled.

### Refusals
- A refused revision, addition, reopening or password reset changes nothing, and an analyst always gets 403. Anyone else gets the first of these that applies:
  1. 400 for a field that's missing, or wrong by itself.
  2. 404 for an unknown event, station or name.
  3. For a revision, 400 if the layers would be out of order. For an addition, 400 for a 201st station, a code that the event has or a site that it has, in that order. For a reopening, 409 `no_look` if the station has no look, even if it's claimed. For a reset, 403 if the member's role isn't lower.
