# Notes

## Open questions about the spec

None.

## Rules that must always hold

1. No location is reported from fewer than four stations. An event is entered only if its stations are all 10 metres or more apart, and a station is added only if it's that far from all the others, so a location rests on at least four different sites. Stations that were stored before that rule are exempt.
2. Each station contributes at most one reading to an event, which is its latest look's.
3. Nobody answers twice for one station. So each further look goes to a different analyst, also after an "unreadable", a password reset or a reopening.
4. Of the stations available to me, I'm offered one in the widest uncovered direction.
5. The location is the grid point that best fits the readings as they stand now.
6. I hold one station at a time, across all events, and while I hold it nobody else can claim it or answer for it.
7. An answer that was acknowledged is never lost or rewritten.
8. Nobody can reset the password of someone of their own role or a higher one.
9. A travel time is that of the earliest wave that really reaches the station.
10. A revised event has the same location and residuals as one that was entered with those settings and has the same readings.
11. A revision never loses or changes an answer, a claim or an earlier revision.
12. Adding a station never loses or changes an earlier station, an answer, a claim or a revision.
13. An event with an added station has the same location and residuals as one that was entered with it, and has the same settings and readings.
14. Only a seismologist or an admin reopens a station, and it then waits until it's answered.
15. Reopening never loses or changes an answer, a claim, a revision or the location.

## Other rules

- A claim lasts 30 minutes, and another analyst may then take the station over. A late answer still counts, until the station is taken over or its holder claims another one.
- While your claim lasts, claiming again gives the same station without extending your time, and on another event it gets 409. Once it has expired, you're offered a station afresh.
- Disabling an account doesn't free its claim, which expires as usual.
- A station that's given back is offered to the same analyst again if nothing else has changed, so nobody can skip one.
- A claimed station covers its direction before it's read, so analysts who claim at the same moment are sent different ways.
- Directions are measured from the location, or from the rough position while there's none, in tenths of a degree.
- A station within a metre of that point has no direction, and its `azimuth_deg` is null. It covers none, and doesn't narrow `gap_deg`. It's offered after the stations in an uncovered arc, and its reading counts like any other. One that's a few metres away has a direction, however rough the position is.
- Within the widest gap, the station farthest from a covered direction comes first, then the nearest, then the first entered.
- Second looks don't go ahead of unread stations. A station that waits for one leaves its direction uncovered, and competes on that.
- An event is *short* while its stations that contribute a reading and those that have no look yet, claimed or not, together number fewer than four. While it's short, each station whose only look is "unreadable" needs a second look, in stored events too.
- While an event isn't short, an "unreadable" asks nothing of anyone unless it's reopened. Those that were waiting go back to `unreadable`, but a second look that's already claimed is accepted.
- A reading that waits for a second look still counts toward the location. Unless it's reopened, it stops waiting if later readings make it fit, but a second look that's already claimed is accepted.
- A second look isn't blind. Every signed-in account can see the earlier looks, and the residual.
- The latest look wins, even if it says "unreadable". The station then contributes nothing, and a location that's left with three stations is withdrawn.
- A station with two or more looks waits only when it's reopened. Its reading stays in the location, even if it fits badly.
- A second look waits for as long as it takes another analyst to come. So does a reopened station, even if every account has answered for it.
- A seismologist or an admin may reopen any station that has a look, in any event, and any number of times. They may answer for it themselves, if they haven't yet.
- A reopened station waits as for a second look, however well it fits and whether or not the event is short. Only its next answer ends the wait, and a revision, an added station or a claim that's given back or expires doesn't.
- Reopening doesn't change whether an event is short.
- If a station is reopened while it's claimed, the claim keeps its expiry, and its answer ends the wait, even a late one.
- Reopening isn't listed in `revisions`, and a report doesn't tell it from any other wait. Doing it again before the answer gets 200, and changes nothing.
- A refused reopening changes nothing. An analyst always gets 403. For anyone else, an unknown event or station gets 404, and a station with no look gets 409 `no_look`, even if it's claimed.
- An arrival can't be in the future, or before 1900. It's kept to the microsecond, and fitted to the millisecond. Leap seconds aren't counted, so arrivals on either side of one are a second too close.
- Of grid points that fit equally well, the one nearest the rough position is the location.
- Depth is held where the seismologist put it, and isn't solved for.
- A location from just four readings isn't marked as unchecked.
- A station's code is up to 32 capitals, digits, dots and dashes.
- A source that's exactly on a boundary is in the layer above, so it sends a head wave along that boundary.
- A station's `travel_time_s` and `phase` are from the location, or from the rough position while there's none, at the event's depth. An exact tie between two waves is `direct`. A head wave that leads by less than 0.01 ms in a real crust, or 0.6 ms in the slowest rock that's allowed, may count as a tie.
- An event can't be removed, and a station can't be moved, renamed or removed. One that's been reported unreadable keeps its code and its site, and counts toward the 200.
- A seismologist or an admin may add a station to any event, whoever entered it, and even if it wants no more looks or has two codes at one site.
- A late station that's less than 10 metres from one that the event has is refused, in events from before rule 1 too. The pairs that those already have don't stop an addition.
- An added station comes last and is unread, and from then on it's like any other. It counts toward whether the event is short, so an "unreadable" may stop waiting for a second look.
- Adding a station doesn't move the location, and isn't listed in `revisions`.
- A refused addition changes nothing. An analyst always gets 403. For anyone else, the 400 for a missing or bad field comes before an unknown event's 404. Then come the 400s for a 201st station, a code that the event has and a site that it has, in that order.
- A seismologist or an admin may revise any event's fields but `stations`, whoever entered it, and even if it has two codes at one site.
- A revision relocates the event at once, so a reading may start or stop waiting for a second look. One that was given still wins, and a revision never asks for a third.
- Claims keep their expiry through a revision or an addition, and their answers are accepted even if they're no longer wanted.
- A refused revision changes nothing. An analyst always gets 403. For anyone else, the 400 for a field that's wrong by itself comes before an unknown event's 404.
- A revision that changes no value gets 200, and isn't listed in `revisions`.
- An event may have any number of revisions, and its report lists them all.
- A revision's `location` stays as it was reported just before, whatever is read or revised later.
- Seismologists and admins may pick too. They're trusted to give each person one account, and not to log in with a password that they've set for someone else.
- A password reset ends the member's sessions and their old password. The account keeps its role, its looks and any claim, and a disabled one stays disabled.
- A refused reset changes nothing. An analyst always gets 403. For anyone else, a bad password's 400 comes before an unknown name's 404 or a role's 403.
- Nobody can disable an admin, or reset an admin's password.
