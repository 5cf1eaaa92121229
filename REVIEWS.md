# Reviews

## 2027-01-07, at bc1d506

One small bug was found. No location, offer or permission was found that breaks a rule, and no panic.

### What was tried
All of it was done on the built server.
- 380 random events against a model that was written for this review, with about 10,000 offers and as many locations,
  1,000 late stations, 865 revisions, and kills in between. They had 0 to 8 layers and grids of up to 7 by 7, and
  some were near the pole, across the date line or before 1970. Every offer, status, travel time and residual agreed.
- Odd times, numbers, codes, names and JSON; strangers; resets across roles; repeated and reused idempotency keys.
- Additions, answers and revisions that race, and 24 analysts at once on the largest event.
- 6,000 revisions of that event (0.2 s each by then), and a page of 200 such events (0.2 s).
- Claims that really expire, across a restart, with a takeover and late answers.
- Data from the build before the 10-metre rule, a linked data folder, a second server on the same data, and a data
  file that's cut short or missing.

### Bug
**1. A repeated write doesn't get its first reply once the event's report is over about 1 MiB.** It's minor, since
it takes thousands of revisions, and the write is still done just once.
- Input: enter 200 stations and read them. Send `PATCH /events/:id` 3,650 times, with `depth_km` 5 and 6 in turn.
  Then send one more revision twice, under one `Idempotency-Key`.
- Right answer: 200 and the same report both times. README.md says that a repeat "gets its first reply, unless it has
  a password in it", and NOTES.md allows any number of revisions.
- What it did: 200 with 1,057,348 bytes, and then 409 `already_done`. Fifty revisions earlier, the repeat got its reply.

### Gaps for the owner to decide
These follow the rules as they're written, but could hurt a user. The worst comes first. "The four" are the stations and
arrivals of README.md's example, and X is at (45.3, -74), with its arrival at 08:00:17.10.

1. **A late station with a wrong position can spoil an event for good.** Read the four, add X with longitude 74
   in place of -74, and give its true arrival. The location moves 139 km, to the grid's edge, and four stations wait
   for second looks. Once those confirm the arrivals, X can't be reported unreadable, as README.md advises, nor be
   added again under its code. Every station has to be picked again in a new event. Should a seismologist be able to
   move a station, or set it aside?
2. **A bad second look is final.** On the four, Ann reports N unreadable, and Bo gives it an hour late and then
   confirms W. The location is 124 km out, with `misfit_s` 899.644 and `looks_wanted` 0. Likewise, one "unreadable"
   second look at a good reading withdraws a location of four stations. That happened even when the claim had
   expired and the reading had come to fit. Should a seismologist be able to reopen a station?
3. **A wrong reading can pass, while a good one is blamed.** README.md warns of this for four readings only.
   - With the four and X, give N 3 s early. W gets the second look and ends as `fits_badly`, N is `read`, and the
     location stays 9.5 km out.
   - With just E, S, W and X, give W 3 s early. No second look is asked for, and the location is 12.7 km out with
     `misfit_s` 0.182.
4. **Stations in a line or a cluster give a perfect fit in the wrong place.** Five stations along longitude -75, with
   exact arrivals from 40 km east of it, put the quake 40 km west. Four stations that are 11 metres apart count as four
   sites, and gave a location 48 km out. Both have `misfit_s` 0, and only `gap_deg` (214.2 and 359.6) hints at trouble.
5. **A data file that's cut short opens with part of its data.** With the journal cut to half its length, the server
   started and served the older state. Only a line in its log said so, and that spoke of 113 bytes. This is the
   store's way of recovering from a crash, but it would also hide a backup that was only partly copied. An empty or
   missing file is refused.
6. **A seismologist can give their own second look, and can keep a way in.** Sam answered for N, reset Cy's password,
   logged in as Cy and answered for N again. He also made a second seismologist's account, which still worked after his
   own was disabled. No route lists the accounts, so an admin wouldn't see it.
7. **An analyst can't get past a station.** One that's given back is offered again. So someone who can't fetch a record
   has to wait for a colleague to take it, or report it unreadable, which is final unless the event is short.

The other gaps that are named did little harm. A leap second put one reading 1 s out, and it was sent for a second look.
A quake at 30 km that was held at 10 km moved 2 km. Flat layers added 1.6 s at 2,000 km. A disabled account's claim
expired as usual.

## 2027-01-07, second review, at 50c6edc

This one looked where the first didn't. It found one trivial bug, and no wrong location or panic.

### What was tried
All of it was done on the built server.
- 300 noisy events on the full 201 by 201 grid, without layers, against a model that was written for this review.
  Each location's misfit was within 1 ms of the model's best. Also about 1,400 events with exact arrivals from a known
  quake: inside and outside the grid, with one-sided networks, and on coarse grids.
- 2,400 answers from eight analysts, through 86 kills and SIGTERMs, with retries under their keys. Each was stored once.
- The largest event with stations in a line, in a ring and all over the Earth, and with tied or sorted arrivals. A
  revision took 0.4 s at most. Every answer was accepted with 60 analysts at once (15 s), and on an overloaded machine.
- A data folder or journal that's removed, moved, swapped or overwritten while in use (gap 4). A flipped bit in the
  journal, at each of eight places, stopped the server from starting. Full memory gave 507, and lost nothing.
- Going from the build before layers to this one, and back. The older one refuses layered data, and leaves it intact.
- 43 odd names and 15 odd passwords. Each account that was accepted could log in, and each of those names could be
  reset and disabled.
- Keys that are repeated from another session, after a reset and after a refusal; paging while events are entered;
  sending a revision's `was` back; and odd bodies, content types and queries.

### Bug
**1. A repeated logout doesn't get its first reply.** It's trivial, since the session has ended either way, and it may
be README.md that should change.
- Input: send `POST /logout` twice, with one token and one `Idempotency-Key`.
- Right answer: 204 both times. README.md says that a repeat "gets its first reply, unless it has a password in it".
- What it did: 204, and then 401 `bad_key`.

### Gaps for the owner to decide
The worst comes first. "The four" are the stations and arrivals of README.md's example.

1. **An analyst can't correct their own slip, or have it checked.** On the four, Ann gives N as 09.33 for 08.33. The
   location is 3.6 km out, and nothing misses by more than the tolerance. Her correction gets 409 `not_holding`, and
   Bo's claim gets 204. Should she be able to ask for a second look?
2. **One careless analyst can use up most of a network.** Ann reports all ten stations of an event unreadable, and is
   then disabled. Bo is offered four of them and reads each. The other six stay `unreadable`, with `looks_wanted` 0,
   so the location rests on four readings, which README.md says are too few to show a wrong one.
3. **A quake outside the grid isn't always put on its edge.** Enter rough position 46.5, -75 and speed 6, with stations
   at (45.4, -75.7), (45.5, -73.6), (45, -74.7), (44.3, -76.5), (45.2, -72.5) and (44.6, -75.2). Give them 60.08, 70.98,
   71.61, 78.15, 84.39 and 76.16 s, which are exact for a quake at (48.5, -77.1). The location is 141 km out, with
   `is_on_grid_edge` false and `gap_deg` 305.2, and the fourth station ends as `fits_badly`. It's rare: this was the
   only one of 500 such quakes.
4. **`GET /healthz` says "ok" while nothing can be saved.** With the data folder moved away, every write and login got
   503 for the minute that it was watched, and the health check got 200. Full memory does the same, with 507.
   - A restart without the folder makes an empty store, and only the log says so. `DATA_THERE=1` prevents that, but
     README.md doesn't mention it, or backups.
   - A write that came within a few milliseconds of the folder's being swapped for a copy was twice acknowledged,
     though the copy didn't have it. So stop the server before restoring its data.
5. **A coarse grid blames good readings.** With `grid_spacing_km` 10 and the default tolerance, 9 of 100 events with six
   exact arrivals asked for second looks. None did at 2 or 5 km. Each one uses up that station's only second look.
6. **Two accounts can have names that look the same.** `ann` was accepted beside `аnn`, whose first letter is Cyrillic.
   A report shows only names, so a reader can't tell whose look is whose.
