# Earthquake arrival picking queue

An HTTP service that asks analysts for the station readings that would best pin down an earthquake.
A seismologist enters an event. Analysts claim its stations one at a time, widest uncovered direction
first, and give each an arrival time or report it unreadable. From the fourth reading on, every answer
relocates the event on a grid, and readings that fit badly go to another analyst for a second look. So does
an "unreadable", while the event is *short*: its readings and its stations that have no look yet number
fewer than four. A seismologist can revise an event's settings later, add a station whose record came late, or
reopen a station for another look, and the event's readings are kept.

## Running it

    stet build
    ADMIN_NAME=chief ADMIN_PASSWORD='a long password' tmp/main

That makes the first account, listens on 127.0.0.1:8080 (`HOST`, `PORT`) and saves in data/ (`DATA`). Before you
rely on it, read "Keeping the data" below. In another shell:

    url=http://127.0.0.1:8080
    field() { python3 -c "import json, sys; print(json.load(sys.stdin)['$1'])"; }
    log_in() { curl -s $url/login -d name=$1 -d 'password=a long password' | field token; }

    chief="Authorization: Bearer $(log_in chief)"
    curl -s $url/members -H "$chief" --json '{"name": "ann", "password": "a long password"}'
    event=$url/events/$(curl -s $url/events -H "$chief" --json '{
      "rough_latitude": 46, "rough_longitude": -75, "wave_speed_km_s": 6, "stations": [
        {"code": "N", "latitude": 46.4, "longitude": -75}, {"code": "E", "latitude": 46, "longitude": -74},
        {"code": "S", "latitude": 45.4, "longitude": -75}, {"code": "W", "latitude": 46, "longitude": -75.8}
      ]}' | field id)

    ann="Authorization: Bearer $(log_in ann)"
    for seconds in 08.33 10.64 11.61 11.84; do    # she's offered N, S, W and E
      code=$(curl -s -X POST $event/claim -H "$ann" | field station)
      curl -s $event/stations/$code/arrival -H "$ann" --json "{\"arrival\": \"2026-03-01T08:00:${seconds}Z\"}"
    done

The first three replies have `"location":null`, and the last has:

    "location":{"latitude":45.96399,"longitude":-74.90944,"depth_km":10,"origin_time":"2026-03-01T08:00:00.002Z",
      "misfit_s":0.004,"rms_s":0.005,"station_count":4,"gap_deg":100.0,"is_on_grid_edge":false}

## Routes

| Route | Who | What it does |
|-|-|-|
| `POST /events` | seismologist | Enters an event (below) |
| `GET /events?from=&limit=` | signed in | Lists events, newest first, each with its `location` and `looks_wanted`. Pass a page's `next` as `from` |
| `GET /events/:id` | signed in | Adds its settings and `revisions`, and each station's direction, `travel_time_s`, `phase`, residual, looks and `status`: `unread`, `claimed`, `read`, `needs_second_look`, `fits_badly` (after two looks or more) or `unreadable` |
| `PATCH /events/:id` | seismologist | Revises any of the event's fields but `stations`, relocates it, and replies with its report |
| `POST /events/:id/stations` | seismologist | Adds one station, by its `code`, `latitude` and `longitude`, and replies with 201 and the event's report |
| `POST /events/:id/stations/:code/reopen` | seismologist | Asks for one more look at a station, and replies with the event's report. It takes no body, and gives 409 if the station has no look yet |
| `POST /events/:id/claim` | signed in | Claims the next station, or gives 204 if there's none for you |
| `GET /claim`, `DELETE /claim` | signed in | Shows your claim, or gives the station back |
| `POST /events/:id/stations/:code/arrival` | its holder | Takes an `arrival` in RFC 3339, and replies with the new location |
| `POST /events/:id/stations/:code/unreadable` | its holder | Reports the station unreadable, and replies likewise |
| `POST /members` | seismologist | Adds an account: `name`, `password` and a `role` up to your own (`analyst`, `seismologist`, `admin`) |
| `PUT /members/:name/access` | a higher role | Takes `enabled`, true or false |
| `PUT /members/:name/password` | a higher role | Takes a new `password`, and ends the member's sessions. It's the same account afterwards |
| `POST /login`, `/logout`, `/password` | | Log in with `name` and `password`. Change it with `old_password` and `password` |
| `GET /healthz` | anyone | Says whether the server is up, and not whether it can save |

Errors are JSON, with `error` and `message`.

| An event's field | Allowed | Default |
|-|-|-|
| `stations` | 4 to 200, each with a different `code`, a `latitude` and a `longitude`, and no two less than 10 metres apart | |
| `rough_latitude`, `rough_longitude` | Degrees north and east | |
| `wave_speed_km_s` | 0.1 to 20. It holds down to the first layer | |
| `layers` | Up to 8, as in `[{"top_km": 36, "speed_km_s": 8.2}]`. Each is deeper and faster than what's overhead, with a top over 0 and up to 800, and a speed up to 20 | `[]` |
| `depth_km` | 0 to 800, and it's held fixed | 10 |
| `grid_spacing_km` | 0.01 to 10 | 1 |
| `grid_steps` | 1 to 100, to each side of the rough position | 100 |
| `tolerance_s` | 0.001 to 3600. A larger residual gets a second look | 1 |
| `name` | Up to 200 bytes | empty |

The location is the grid point with the least mean absolute residual, which is `misfit_s`. `gap_deg` is the
widest angle without a reading. If `is_on_grid_edge` is true, a better fit may lie outside the grid.

Stations are at sea level. Without layers, waves go in straight lines at one speed, through a spherical Earth.
With them, the layers are flat, distance is measured along the ground, and the travel time is the earliest of:
- the `direct` wave, which goes up from the source and bends at each boundary;
- the `head` wave along the top of each layer below the source, at its critical distance or beyond.

A revision keeps the fields that it leaves out, and replaces `layers` whole. A null gets 400, and so do settings
that `POST /events` would refuse. Each of a report's `revisions`, oldest first, has `by`, `at`, `was` (the old values
of the fields that changed) and `location` (as it was reported just before, or null).

An added station comes last and is `unread`, and from then on it's like any other. Adding it doesn't move the
location, and isn't a revision. It gets 400 if the event has 200 stations, or one with that code, or one that's less
than 10 metres away.

## Repeating a write

Give each write an `Idempotency-Key` header of its own. If its reply is lost, send the same request under the same key.
The write is done just once, and the repeat gets the first reply, with these exceptions:

| When | The repeat gets | What to do |
|-|-|-|
| The first reply was over 1 MiB, as an event's report is after some thousands of revisions. Once the server's memory is half full, that limit is 2,000 bytes | 409 `already_done` | It was done, so don't send it under a new key. Read the result with `GET /events/:id`, or find a new event with `GET /events` |
| It's `POST /members` or `PUT /members/:name/password`, whose replies are never kept | 409 `already_done` | Nothing, since it was done |
| It's `POST /logout`, which ended the token's session | 401 `bad_key` | Nothing, since you're logged out |
| It's `POST /password`, which ended the token's session too | 401 `bad_key` | Log in with the new password. If that's refused, the change wasn't made |
| Your session has ended in another way | 401 `bad_key` | Log in again, and repeat the write under the same key |
| It's `POST /login` | A new session | Use the new token |
| The first try was refused, so nothing was saved | A fresh try | Go by the new reply |
| A day has passed, so the key is forgotten | A fresh try, which may do the write again | Read the event or the list before you send it |
| The key was used for a different request | 409 `key_reused`. But bodies with a password aren't compared, so a second one to the same path gets `already_done` | This one wasn't done, so send it under a new key |

## Putting a mistake right

A seismologist or an admin can reopen any station that has a look, as often as it takes:

    curl -s -X POST $event/stations/N/reopen -H "$chief"

The station is then `needs_second_look` until its next answer, however well it fits, and its reading counts meanwhile.
It's offered in its turn, and only to someone who has no look at it. So if everyone has, it waits for a new member. If
it's already claimed, that claim's answer ends the wait. The latest look wins, even "unreadable", and the report
lists them all, oldest first.

- **A wrong arrival, or a wrong "unreadable".** Reopen the station, and have someone else read it.
- **A station at a mistyped position.** It can't be moved or removed, so set it aside and add it again:
  1. Reopen it, unless it has no look yet.
  2. Have whoever is offered it report it unreadable. Tell them so, since the offer doesn't say why it came.
  3. Add it at the right position under a new code, such as X2 for X, and have that read.

  If the mistyped one has just that one look, it's offered again while the event is short, and needs the same answer.
  Step 3 is refused if the event has 200 stations, or one within 10 metres of the right position, as when two
  positions were swapped. Then enter the event again.

## Keeping the data

The data folder is the only copy, and it can go missing without warning:
- `GET /healthz` only says that the server is up. It says "ok" even while nothing can be saved, as when the folder has
  been moved away and writes get 503. So watch for writes that get 503 or 507 too.
- A server that starts without its folder, or with a mistyped `DATA`, begins an empty store.
- A copy whose journal (`state.0` or `state.1`) is cut short can open with only its older data. So copy the folder only
  while the server is stopped, and never move or replace it under a running one, which can lose acknowledged writes.

Set `DATA_THERE=1` on every start but the first. The server then won't start, and exits with 2, unless the folder
already has a store. It doesn't check that the store is complete, or that it's the latest.

If you set `DATA`, use that folder in place of `data` below.

### Backing up

Stop the server with Ctrl-C or SIGTERM, and wait for it to exit. Set `backup` to the name of a new file, as in
`backup=~/picks-$(date +%F-%H%M).tar.gz`, and run this. It won't overwrite an earlier backup.

    (umask 077 && set -C && tar -czf - -C data . > "$backup") && gzip -t "$backup"

If that prints no error, start the server again with `DATA_THERE=1`, and copy the file to another machine. Keep it
private, since it has the accounts.

### Restoring

Stop the server in the same way, set `backup` to the file's name, and run this. It refuses a backup that's cut short or
damaged. Otherwise it puts the backup in place of the whole folder, and keeps any that was there as data.old.*.

    gzip -t "$backup" && new=$(mktemp -d data.new.XXXXXX) && tar -xzf "$backup" -C "$new" &&
      if [ -e data ]; then mv data "$(mktemp -u data.old.XXXXXX)"; fi && mv "$new" data

Then start the server with `DATA_THERE=1`. Everything is as it was at the backup, including passwords, sessions and who
is disabled, so make any later changes to those again.

## Limits

- Flat layers suit distances up to several hundred kilometres. Farther stations are accepted, but their times ignore
  the Earth's curve.
- Depth is still held fixed, with or without layers. To try another, revise the event.
- A build from before layers, revisions or reopening won't open data that uses them.
- Stations that are less than 10 metres apart on the ground are one site, as a seismometer's channels are. An event
  that has two such stations gets 400, with a message that names them, and so does adding the second one later.
- A station can't be moved or removed, even one that was added by mistake. It can only be set aside, as above.
- Events that were stored before that rule still open and work, and each of their codes counts as a station. So
  the location of such an event may rest on fewer than four sites.
- Four readings are too few to show which one is wrong, so such a location can be far out and still fit well.
- Nobody outranks an admin, so nobody can disable one or reset their password. That role is for whoever runs the
  service, who changes its password on handing over.
- Whoever resets a password can log in as that member, until the member changes it with `POST /password`.

## What's proved, and what isn't

Proved of the stored data, whichever route changes it:
- An event has a location exactly when four or more stations contribute a reading, and so does its report.
- No station is entered or added less than 10 metres from another of its event, and stations never move. So a
  location rests on at least four different sites, unless its event was stored before that rule.
- No code is listed twice in an event. A station contributes one reading if its latest look gave an arrival, and
  otherwise none. (A *look* is one analyst's answer for it.)
- The location is the best grid point for the readings as they stand, after a revision or an added station too.
  No point has a lower misfit, and none with the same misfit is nearer the rough position.
- Two events with the same settings, and the same readings in the same order, have the same location and residuals.
- No account has two looks at one station. Nobody can claim a station that they've answered for.
- A station waits for a second look exactly when it's reopened, or has had just one look, which either misses by more
  than the tolerance, or says "unreadable" while the event is short.
- Only a station that has a look is reopened. It stays so until it gets another look, and no longer.
- A station is *available* to an analyst exactly when it has no unexpired claim in that event, and is either unread
  or waiting for a second look, and they haven't answered for it.
- A station *covers* its direction exactly when it has an unexpired claim, or a reading that isn't waiting for a
  second look.
- An analyst who takes a station gets an available one, and no available one is in a wider uncovered arc.
  A station in a covered direction, or in none, counts as being in no arc.
- A station has at most one holder, and only they answer for it. Nobody else can end a claim before it expires.
  Nobody holds two stations.
- An event is never removed. A station is never removed, and keeps its code, its position and its place in the list.
  An answer is never removed or rewritten.
- Only a seismologist or an admin enters an event, adds or reopens a station, or changes an event's settings.
- Each change of settings adds one revision, with who made it, when, old values that would undo it, and the location
  as it was reported. Nothing else adds a revision, and none is ever removed or rewritten.

Proved of the functions that today's routes call:
- An analyst who holds nothing is given a station whenever one is available to them.
- Say that an event has no location, nobody is at work on it, and a station's only look is one analyst's "unreadable".
  Then any other analyst who holds nothing is given a station.
- While nobody is at work on a reopened station, any analyst who has no look at it and holds nothing is given a station.
- Claiming again doesn't extend a claim. An analyst whose claim has expired is offered a station afresh.
- A holder's answer is accepted unless its arrival is in the future, and is stored as it was given, at that station alone.
- A revision of a stored event is accepted unless it would leave the layers out of order. Telling whether they're in
  order is only tested. A revision touches no answer, no claim and no other event.
- A stored event takes a late station unless it has 200, or one with that code or at that site. The station comes last,
  with no looks. The earlier stations and their answers, the settings, the location, the revisions, all claims and
  every other event stay as they were. A refusal changes nothing.
- Any stored station that has a look can be reopened, and no other. That reopens just that station. All answers, the
  settings, the location, the revisions, all claims and every other event stay as they were. A refusal changes nothing.
- Through layers, the wave that's chosen is the earliest of the direct wave and those head waves whose critical
  distance has been reached, and a tie is direct. Listing the waves, and working out their times and critical
  distances, is only tested.

Where the proofs stop:
- An analyst is an account, so a person with two accounts counts as two analysts.
- They take the geometry as given: directions and whether a station has one, distances, travel times and where
  a grid point is.
- The best fit needn't be where the quake was, and the readings that miss needn't be the wrong ones.
- A point's misfit is measured from the median origin time. That no other time fits better is only tested.
- They begin after a request is read and its sender is known, and end before the reply is written. So "accepted"
  assumes that each field is within its limits. An arrival before 1900, say, has already been refused.
- They cover calls that return. A panic, or running out of time or memory, fails the request.
- They trust the store's library, and start from an empty store. That the location is the best, and that a new
  claim is in the widest arc, isn't checked again as the server runs. So if a later version locates events
  differently, it has to relocate the stored ones.

Checked on every write as well: the ten named rules in src/state.stet, and that a station has one holder.

Only tested:
- The geometry and the median, against textbook formulas. Offers and `gap_deg` are also checked against
  stations that are put in known directions, or right above the quake, anywhere on Earth.
- That times through layers are right. They're within 0.6 ms of a plain model's before they're rounded, in random
  crusts, at any depth and out to the far side of the Earth.
- That the 10 metres are measured rightly, anywhere on Earth, and that stations which are farther apart are accepted.
- The order of stations within the widest arc, and the 30 minutes that a claim lasts. A plain model of the queue
  predicts every offer, on two events at once, with networks that are rings, one-sided, in lines or of just
  four or five stations, while the events are revised, and their stations are added and reopened.
- That reopening leads back to the right location, after random mistyped positions and wrong answers.
- That the routes pass on what was sent: an event's settings, with their defaults and limits, the order of its layers,
  each field of a revision, a late station, which station to reopen, and an arrival.
  Also that `was` has no field that stayed the same.
- The numbers and statuses in a report, the JSON, and the accounts. Password resets are tried for every pair of
  roles, and package.stet keeps a route from skipping the library's check that its caller's role is higher.
- That acknowledged answers, revisions, additions and reopenings survive crashes, power cuts and full disks, and that
  simultaneous ones and simultaneous claims don't collide.
- What a repeated write gets, on each route and on both sides of 1 MiB. The 2,000 bytes are the store's own figure.
- Backing up and restoring, by running the commands above on the built server.
- The largest event, 200 stations on 201 by 201 points. An answer or a revision takes about 0.1 s without layers,
  0.3 s with eight, and 0.5 s at the worst that was found. Adding or reopening a station searches nothing, and takes
  under 0.05 s.

NOTES.md has the smaller rules, and any open questions.
