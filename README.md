# Earthquake arrival picking queue

This HTTP service helps a seismic network locate a small earthquake quickly. A seismologist enters the quake as an
*event*, with its stations, a wave speed and a rough position. Analysts then claim one station at a time, and mark when
the first wave reached it. The service asks first for the stations that would best pin the quake down, updates the
location as each reading arrives, and sends a reading that fits badly to another analyst.

It makes three promises, and [each is proved](#whats-proved-and-whats-only-tested):

1. No location is reported from fewer than four stations.
2. Each station contributes at most one reading to an event, and a second look goes to a different analyst.
3. Of the available stations, one in the widest uncovered direction is offered first.

## Running it

Build the server and start it. You need the Stet toolchain for this.

    stet build
    ADMIN_NAME=chief ADMIN_PASSWORD='a long password' tmp/main

That makes the first account, which is an admin. The server listens on 127.0.0.1:8080 and saves in data/, unless you set
`HOST`, `PORT` or `DATA`. Before you rely on it, read [Keeping the data](#keeping-the-data).

### Locating a quake

Run this in another shell, with Python 3 and curl 7.82 or later. The admin adds an analyst named Ann, and enters an
event with four stations. Ann then claims each station in turn, and gives its arrival.

    url=http://127.0.0.1:8080
    field() { python3 -c "import json, sys; print(json.load(sys.stdin)['$1'])"; }
    log_in() { curl -s $url/login -d name=$1 -d 'password=a long password' | field token; }

    chief="Authorization: Bearer $(log_in chief)"
    curl -s $url/members -H "$chief" --json '{"name": "ann", "password": "a long password"}'; echo
    event=$url/events/$(curl -s $url/events -H "$chief" --json '{
      "rough_latitude": 46, "rough_longitude": -75, "wave_speed_km_s": 6, "stations": [
        {"code": "N", "latitude": 46.4, "longitude": -75}, {"code": "E", "latitude": 46, "longitude": -74},
        {"code": "S", "latitude": 45.4, "longitude": -75}, {"code": "W", "latitude": 46, "longitude": -75.8}
      ]}' | field id)

    ann="Authorization: Bearer $(log_in ann)"
    for seconds in 08.33 10.64 11.61 11.84; do
      code=$(curl -s -X POST $event/claim -H "$ann" | field station)
      curl -s $event/stations/$code/arrival -H "$ann" --json "{\"arrival\": \"2026-03-01T08:00:${seconds}Z\"}"; echo
    done

She is offered N, S, W and E, in that order. The replies to her first three arrivals have `"location":null`, and the
last one has this:

    "location":{"latitude":45.96399,"longitude":-74.90944,"depth_km":10,"origin_time":"2026-03-01T08:00:00.002Z",
      "misfit_s":0.004,"rms_s":0.005,"station_count":4,"gap_deg":100.0,"is_on_grid_edge":false}

To see the event's whole report, run `curl -s $event -H "$ann"`.

## How an event is worked

**Looks and readings.** An analyst who holds a station either gives its arrival time or reports it unreadable. Either
answer is a *look*. The station's latest look wins, so it contributes a *reading* only if that look gave an arrival.

**The location.** From the fourth reading on, every answer relocates the event on a grid around its rough position. A
reading's *residual* is how much later it is than the location predicts. The location is the grid point with the least
mean absolute residual, which is `misfit_s`, and a tie goes to the point nearest the rough position. `gap_deg` is the
widest angle without a reading. If `is_on_grid_edge` is true, a better fit may lie outside the grid. A location that's
left with only three readings is withdrawn.

**Second looks.** A station that has had just one look waits for another analyst in two cases:
- Its residual is larger than the event's tolerance. The reading still counts while it waits.
- It was reported unreadable, and the event is *short*. That means that its readings and its stations with no look yet
  number fewer than four, so it can't be located without one of the unreadable ones.

The wait ends by itself if its reason goes away. A station with two looks gets another only if it's reopened.

**Offers.** A station is *available* to you if it's unread or waiting for another look, nobody has an unexpired claim on
it, and you haven't answered for it. A direction is *covered* by a station that has such a claim, or a reading that isn't
waiting. You're offered an available station in the widest arc between covered directions. Your claim lasts 30 minutes,
and another analyst may then take the station over.

**Later changes.** A seismologist can revise an event's settings, add a station whose record came late, or reopen a
station for another look. The event's readings are kept through all of these.

## Routes

| Route | Who | What it does |
|-|-|-|
| `POST /events` | seismologist | Enters an event (below) |
| `GET /events?from=&limit=` | signed in | Lists events, newest first, each with its `location` and `looks_wanted`. Pass a page's `next` as `from` |
| `GET /events/:id` | signed in | Adds its settings and `revisions`, and each station's direction, `travel_time_s`, `phase`, residual, looks and `status`: `unread`, `claimed`, `read`, `needs_second_look`, `fits_badly` (after two looks or more) or `unreadable` |
| `PATCH /events/:id` | seismologist | Revises any of the event's fields but `stations`, relocates it, and replies with its report |
| `POST /events/:id/stations` | seismologist | Adds one station, by its `code`, `latitude` and `longitude`, and replies with 201 and the event's report |
| `POST /events/:id/stations/:code/reopen` | seismologist | Asks for one more look at a station, and replies with the event's report. It takes no body, and gives 409 if the station has no look yet |
| `POST /events/:id/claim` | signed in | Claims the next station, or gives 204 if there's none for you |
| `GET /claim`, `DELETE /claim` | signed in | Shows your claim, or gives the station back |
| `POST /events/:id/stations/:code/arrival` | its holder | Takes an `arrival` in RFC 3339, and replies with the new location |
| `POST /events/:id/stations/:code/unreadable` | its holder | Reports the station unreadable, and replies likewise |
| `POST /members` | seismologist | Adds an account: `name`, `password` and a `role` up to your own (`analyst`, `seismologist`, `admin`) |
| `PUT /members/:name/access` | a higher role | Takes `enabled`, true or false |
| `PUT /members/:name/password` | a higher role | Takes a new `password`, and ends the member's sessions. It's the same account afterwards |
| `POST /login`, `/logout`, `/password` | | Log in with `name` and `password`. Change it with `old_password` and `password` |
| `GET /healthz` | anyone | Says whether the server is up, and not whether it can save |

The roles are `analyst`, `seismologist` and `admin`, and each can do all that the ones before it can. Send the `token`
from `POST /login` as a bearer token. Errors are JSON, with `error` and `message`.

## An event's fields

| Field | Allowed | Default |
|-|-|-|
| `stations` | 4 to 200, each with a different `code`, a `latitude` and a `longitude`, and no two less than 10 metres apart | |
| `rough_latitude`, `rough_longitude` | Degrees north and east | |
| `wave_speed_km_s` | 0.1 to 20. It holds down to the first layer | |
| `layers` | Up to 8, as in `[{"top_km": 36, "speed_km_s": 8.2}]`. Each is deeper and faster than what's overhead, with a top over 0 and up to 800, and a speed up to 20 | `[]` |
| `depth_km` | 0 to 800, and it's held fixed | 10 |
| `grid_spacing_km` | 0.01 to 10 | 1 |
| `grid_steps` | 1 to 100, to each side of the rough position | 100 |
| `tolerance_s` | 0.001 to 3600. A larger residual gets a second look | 1 |
| `name` | Up to 200 bytes | empty |

Stations are at sea level. Without layers, waves go in straight lines at one speed, through a spherical Earth.
With them, the layers are flat, distance is measured along the ground, and the travel time is the earliest of:
- the `direct` wave, which goes up from the source and bends at each boundary;
- the `head` wave along the top of each layer below the source, at its critical distance or beyond.

A revision keeps the fields that it leaves out, and replaces `layers` whole. A null gets 400, and so do settings
that `POST /events` would refuse. Each of a report's `revisions`, oldest first, has `by`, `at`, `was` (the old values
of the fields that changed) and `location` (as it was reported just before, or null).

An added station comes last and is `unread`, and from then on it's like any other. Adding it doesn't move the
location, and isn't a revision. It gets 400 if the event has 200 stations, or one with that code, or one that's less
than 10 metres away.

## Repeating a write

Give each write an `Idempotency-Key` header of its own. If its reply is lost, send the same request under the same key.
The write is done just once, and the repeat gets the first reply, with these exceptions:

| When | The repeat gets | What to do |
|-|-|-|
| The first reply was over 1 MiB, as an event's report is after some thousands of revisions. Once the server's memory is half full, that limit is 2,000 bytes | 409 `already_done` | It was done, so don't send it under a new key. Read the result with `GET /events/:id`, or find a new event with `GET /events` |
| It's `POST /members` or `PUT /members/:name/password`, whose replies are never kept | 409 `already_done` | Nothing, since it was done |
| It's `POST /logout`, which ended the token's session | 401 `bad_key` | Nothing, since you're logged out |
| It's `POST /password`, which ended the token's session too | 401 `bad_key` | Log in with the new password. If that's refused, the change wasn't made |
| Your session has ended in another way | 401 `bad_key` | Log in again, and repeat the write under the same key |
| It's `POST /login` | A new session | Use the new token |
| The first try was refused, so nothing was saved | A fresh try | Go by the new reply |
| A day has passed, so the key is forgotten | A fresh try, which may do the write again | Read the event or the list before you send it |
| The key was used for a different request | 409 `key_reused`. But bodies with a password aren't compared, so a second one to the same path gets `already_done` | This one wasn't done, so send it under a new key |

## Putting a mistake right

A seismologist or an admin can reopen any station that has a look, as often as it takes:

    curl -s -X POST $event/stations/N/reopen -H "$chief"

The station is then `needs_second_look` until its next answer, however well it fits, and its reading counts meanwhile.
It's offered in its turn, and only to someone who has no look at it. So if everyone has, it waits for a new member. If
it's already claimed, that claim's answer ends the wait. The report lists all of its looks, oldest first.

- **A wrong arrival, or a wrong "unreadable".** Reopen the station, and have someone else read it.
- **A station at a mistyped position.** It can't be moved or removed, so set it aside and add it again:
  1. Reopen it, unless it has no look yet.
  2. Have whoever is offered it report it unreadable. Tell them so, since the offer doesn't say why it came.
  3. Add it at the right position under a new code, such as X2 for X, and have that read.

  If the mistyped one has just that one look, it's offered again while the event is short, and needs the same answer.
  Step 3 is refused if the event has 200 stations, or one within 10 metres of the right position, as when two
  positions were swapped. Then enter the event again.

## Keeping the data

The data folder is the only copy, and it can go missing without warning:
- `GET /healthz` only says that the server is up. It says "ok" even while nothing can be saved, as when the folder has
  been moved away and writes get 503. So watch for writes that get 503 or 507 too.
- A server that starts without its folder, or with a mistyped `DATA`, begins an empty store.
- A copy whose journal (`state.0` or `state.1`) is cut short can open with only its older data. So copy the folder only
  while the server is stopped, and never move or replace it under a running one, which can lose acknowledged writes.

Set `DATA_THERE=1` on every start but the first. The server then won't start, and exits with 2, unless the folder
already has a store. It doesn't check that the store is complete, or that it's the latest.

If you set `DATA`, use that folder in place of `data` below.

### Backing up

Stop the server with Ctrl-C or SIGTERM, and wait for it to exit. Set `backup` to the name of a new file, as in
`backup=~/picks-$(date +%F-%H%M).tar.gz`, and run this. It won't overwrite an earlier backup.

    (umask 077 && set -C && tar -czf - -C data . > "$backup") && gzip -t "$backup"

If that prints no error, start the server again with `DATA_THERE=1`, and copy the file to another machine. Keep it
private, since it has the accounts.

### Restoring

Stop the server in the same way, set `backup` to the file's name, and run this. It refuses a backup that's cut short or
damaged. Otherwise it puts the backup in place of the whole folder, and keeps any that was there as data.old.*.

    gzip -t "$backup" && new=$(mktemp -d data.new.XXXXXX) && tar -xzf "$backup" -C "$new" &&
      if [ -e data ]; then mv data "$(mktemp -u data.old.XXXXXX)"; fi && mv "$new" data

Then start the server with `DATA_THERE=1`. Everything is as it was at the backup, including passwords, sessions and who
is disabled, so make any later changes to those again.

## Limits

A location can be wrong, and so can the choice of which readings to doubt:
- A wrong reading can pass while a good one is blamed. Four readings are too few to show which one is wrong, and it
  happens with five stations too. Nothing but `station_count` marks such a location.
- Stations in a line or a cluster can fit well in the wrong place. Only a large `gap_deg` hints at that.
- A quake outside the grid isn't always put on its edge, so `is_on_grid_edge` can be false for one.
- A coarse grid, such as one with a spacing of 10 km, can send good readings for second looks.
- Depth is held where the seismologist put it. To try another, revise the event.
- Flat layers suit distances up to several hundred kilometres. Farther stations are accepted, but their times ignore
  the Earth's curve.

Stations and stored events have these limits:
- An event can't be removed, and a station can't be moved, renamed or removed. A station can only be set aside, as
  above, and it then keeps its code and its site, and counts toward the 200.
- Stations that are less than 10 metres apart on the ground are one *site*, as a seismometer's channels are. An event
  that has two such stations gets 400, with a message that names them.
- Events that were stored before that rule still open and work, and each of their codes counts as a station. So
  the location of such an event may rest on fewer than four sites.
- A build from before layers, revisions or reopening won't open data that uses them.

Accounts have these:
- No route lists the accounts, and two names can look alike, as when one has a Cyrillic letter.
- Nobody outranks an admin, so nobody can disable one or reset their password. That role is for whoever runs the
  service, who changes its password on handing over.
- Whoever resets a password can log in as that member, until the member changes it with `POST /password`.

## What's proved, and what's only tested

`stet prove` shows that what's proved holds for every input. `stet test --scripts` runs the tests, which try some.

### The three promises

These are proved of the stored data, whichever route changes it.

1. **No location is reported from fewer than four stations.** An event and its report have a location exactly when four
   or more stations contribute a reading. Those are at different sites, unless the event is older than that rule.
2. **Each station contributes at most one reading, and a second look goes to a different analyst.** No code is listed
   twice in an event, and only a station's latest look counts. No account has two looks at one station, or can claim
   a station that it has answered for.
3. **A station in the widest uncovered direction is offered first.** An analyst who takes a station gets an available
   one, and no available one is in a wider uncovered arc. A station in a covered direction, or in none, is in no arc.

### Also proved

These hold whichever route changes the data:
- The location is the best grid point for the settings and readings as they stand. So two events with the same
  settings, and the same readings in the same order, have the same location and residuals.
- A station waits for another look, is available and covers its direction exactly when this page says so. A reopened
  one waits until it's answered, and no longer.
- A station has at most one holder, and only they answer for it, or end their claim before it expires. Nobody holds two.
- No event, station, answer or revision is ever removed. No answer or revision is rewritten, and no station moves.
- Only a seismologist or an admin enters or revises an event, or adds or reopens a station. Each change of settings
  adds one revision, with who made it, when, the old values and the old location, and nothing else adds one.

These are proved of the functions that today's routes call:
- An analyst who holds nothing is given a station whenever one is available. So an event isn't left without a location
  on one analyst's "unreadable", or a reopened station kept from someone new. Claiming again doesn't extend a claim.
- A holder's answer is accepted unless its arrival is in the future, and is stored as given, at that station alone.
- A revision is accepted unless it would leave the layers out of order. A late station is accepted unless the event has
  200, or one with that code or at that site. Any station that has a look can be reopened, and no other.
- None of those three touches an answer, a claim or another event. An addition or a reopening changes just its own
  station, and changes nothing if it's refused.
- Through layers, the wave that's chosen is the earliest of those listed that reach the station, and a tie is direct.

### Only tested

- The geometry is tested against textbook formulas, anywhere on Earth. That covers distances, directions, the 10 metres,
  `gap_deg`, and that no origin time fits a point better than the median does.
- Listing the waves through layers, and timing them, is tested against a plain model in random crusts, to within 0.6 ms.
- The order of stations within the widest arc, and the 30 minutes, are tested against a plain model of the queue. It
  predicts every offer on two events at once, while they're revised, and their stations are added and reopened.
- Tests show that reopening leads back to the right location after random mistyped positions and wrong answers.
- The routes are tested for passing on what was sent, with its defaults and limits, and for refusing layers that are out
  of order. So are the numbers and statuses in a report, the accounts, and what a repeated write gets. The 2,000 bytes
  for a repeat are the store's own figure.
- Simulations show that acknowledged writes survive crashes, power cuts and full disks, and that simultaneous writes and
  claims don't collide.
- This page's example, and its commands for backing up and restoring, are run on the built server.
- So is the largest event, with 200 stations on 201 by 201 points. An answer or a revision takes about 0.1 s without
  layers, 0.3 s with eight, and 0.5 s at the worst that was found. Adding or reopening a station takes under 0.05 s.

### Where the proofs stop

- An analyst is an account, so a person with two accounts counts as two analysts.
- The proofs take the geometry and the travel times as given. The best fit needn't be where the quake was.
- They begin after a request is read and its sender is known, and end before the reply is written. So "accepted"
  assumes that each field is within its limits.
- They cover calls that return. A panic, or running out of time or memory, fails the request.
- They trust the store's library, and start from an empty store. The ten named rules in src/state.stet, and that a
  station has one holder, are also checked on every write. That the location is the best, and that a new claim is in the
  widest arc, isn't. So if a later version locates events differently, it has to relocate the stored ones.

NOTES.md has the smaller rules, and AGENTS.md is a guide to the code.
