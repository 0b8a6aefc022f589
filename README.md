# Throttling History Service
This service is for people who run containers under CPU quotas, and need to know *when* a quota held a
container back. It feeds their dashboards and capacity reviews.

Linux gives a container its quota of CPU time anew in each *period*, which is usually 100 ms. If the
container uses up its quota, it's paused until the next period, which makes the current one a
*throttled period*. Linux keeps only running totals of the periods, the throttled periods and the time
spent throttled. They're `nr_periods`, `nr_throttled` and `throttled_usec` in the cgroup's cpu.stat.

You supply a *scraper*, which reads those three counters and posts them over HTTP as *snapshots*. The
service stores them, and answers two questions. A *history* shows how much a container was throttled in
each interval, at any resolution. A *report* shows which containers were held back most, and when. The
service spreads the counters' change over missed scrapes, and counts nothing across a restart. NOTES.md
has the finer rules.

## Trying it
Build the server with `stet build`, and then run these commands in one shell. They need jq, and curl 7.82
or later. The first ones start the server with an operator's name and password, and wait until it's ready:

```sh
ADMIN_NAME=olga ADMIN_PASSWORD='a long password' tmp/main &
SERVER=$!
URL=http://127.0.0.1:${PORT:-8080}
curl -s --retry 5 --retry-connrefused "$URL/healthz"
```

Log in, and make a key for a scraper and one for a dashboard. Each key is shown only once.

```sh
TOKEN=$(curl -s "$URL/login" --json '{"name": "olga", "password": "a long password"}' | jq -r .token)
SCRAPER_KEY=$(curl -s "$URL/keys" -H "Authorization: Bearer $TOKEN" \
  --json '{"purpose": "scraper", "label": "node 1"}' | jq -r .key)
DASHBOARD_KEY=$(curl -s "$URL/keys" -H "Authorization: Bearer $TOKEN" \
  --json '{"purpose": "dashboard", "label": "wall"}' | jq -r .key)
```

Post two snapshots that were taken two minutes apart, and ask for the history of three minutes:

```sh
curl -s "$URL/snapshots" -H "Authorization: Bearer $SCRAPER_KEY" --json '{"snapshots": [
  {"container": "web", "at": "2027-01-04T12:00:00Z", "periods": 1000, "throttled_periods": 100, "throttled_usec": 5000},
  {"container": "web", "at": "2027-01-04T12:02:00Z", "periods": 2200, "throttled_periods": 401, "throttled_usec": 8010}]}'
curl -s --compressed -H "Authorization: Bearer $DASHBOARD_KEY" \
  "$URL/histories?container=web&from=2027-01-04T12:00:00Z&to=2027-01-04T12:03:00Z&resolution=1m"
```

```json
{"edges": ["2027-01-04T12:00:00Z", "2027-01-04T12:01:00Z", "2027-01-04T12:02:00Z", "2027-01-04T12:03:00Z"],
 "histories": [{"container": "web",
   "periods": [600, 600, null], "throttled_periods": [150, 151, null], "throttled_usec": [1500, 1510, null],
   "covered_usec": [60000000, 60000000, 0], "scrapes": [1, 0, 1], "restarts": [0, 0, 0]}]}
```

The two minutes share the 301 throttled periods, and nothing is known of the third. Now ask for a report
on who was held back for two minutes or more in four weeks, and then stop the server:

```sh
curl -s --compressed -H "Authorization: Bearer $DASHBOARD_KEY" \
  "$URL/episodes?from=2027-01-01T00:00:00Z&to=2027-01-29T00:00:00Z&resolution=1m&min_duration=2m"
kill $SERVER
```

```json
{"checked": 1, "held_back": 1, "containers": [
  {"container": "web", "episode_count": 1,
   "periods": 1200, "throttled_periods": 301, "throttled_usec": 3010,
   "covered_usec": 120000000, "scrapes": 1, "restarts": 0,
   "episodes": [
     {"from": "2027-01-04T12:00:00Z", "to": "2027-01-04T12:02:00Z",
      "periods": 1200, "throttled_periods": 301, "throttled_usec": 3010,
      "covered_usec": 120000000, "scrapes": 1, "restarts": 0,
      "peak_percent": 25, "peak_at": "2027-01-04T12:00:00Z"}]}]}
```

## Reading a history
Interval `i` runs from `edges[i]` until just before `edges[i + 1]`, and has item `i` of each column.
A *series* is a run of snapshots in which no counter goes backwards, and `covered_usec` is how much of the
interval lies between two snapshots of one series. Where that's 0, nothing is known and the three counters
are null. `scrapes` counts the snapshots taken in it, so a covered interval with none was reconstructed,
and `restarts` counts those that start a new series.

## Reading a report
Begin a capacity review with a report, to see which containers their quotas hurt most. It lists their
*episodes*, the times when they were held back. Then fetch the history around an episode, to see how it
began and ended.

| Parameter | Default | Meaning |
|-|-|-|
| `from`, `to`, `resolution` | | The same intervals and limits as a history's |
| `prefix` | all containers | What their names start with |
| `threshold` | 25 | An interval is *held back* if it has periods, and its percent is at least this (a whole number, 1 to 100) |
| `min_duration` | `0s` | A run with less covered time than this isn't an episode |
| `shoulder` | `threshold` | Widens each episode over the intervals beside it that reach this whole percent (1 to `threshold`) |
| `limit` | 50 | How many containers to list, up to 1,000 |
| `per_container` | 10 | How many episodes to show of each, up to 100 |

A *gap* lies between two consecutive snapshots of a series, and its percent is the share of its periods
that were throttled, rounded down. An interval's *percent* is worked out in the same way, but is then kept
between the lowest and highest percents of the gaps that give it any periods. So if a gap at 30% spills
one throttled period into the next minute, the history shows 1 of 1 there, and a report takes it as 30%.

An *episode* is a run of held-back intervals that can't be made longer within the range. An interval
that's idle or has nothing covered ends it, but a restart or a midnight doesn't by itself. It has the
sums of a history's six columns. `peak_percent` is its highest interval's percent, and `peak_at` is the
start of the first interval with that percent.

**Use `shoulder` to see where an episode builds up and tails off,** as when you match its `from` with a
deploy. Five minutes at 10%, 20%, 40%, 18% and 11% are a one-minute episode, but with `shoulder=10` it
has all five. Unlike a lower `threshold`, that lists no container that was only mildly throttled.
Episodes are found by `threshold` and `min_duration` first. Each is then widened on both sides, until
an interval is below `shoulder`, idle, not covered or out of the range. Episodes that widen into each
other become one, so `episode_count` can fall. The times, sums, peaks and ranks are all those of the
widened episodes.

`checked` counts the containers that match and have any time covered in the range, so 0 suggests a
wrong prefix or range, and `held_back` counts those with an episode. The container with the most
throttled periods in episodes comes first, and ties go by name. Its sums cover all `episode_count` of
its episodes. It shows those with the most throttled periods, the earlier in a tie, in order of time.

**Missed scrapes and coarse resolutions can hide a burst.** A minute that's fully throttled is 10% of
a busy ten-minute interval, or of ten minutes between two scrapes, and so isn't held back at 25%.
**Detail finer than the scrapes is only the even spreading.** The example knows that 301 periods were
throttled in those two minutes, and not which minute had more.
**A very fine resolution can split an episode,** because an interval with no periods ends one. At 600
periods a minute, any resolution under `100ms` leaves some intervals with none.

## Routes and settings
| Route | Caller | What it does |
|-|-|-|
| `POST /snapshots` | scraper | Stores a batch of snapshots, in any order |
| `GET /histories` | dashboard, operator | Takes `container` once for each container, `from`, `to` and `resolution`, such as `100ms`, `5m` or `1d` |
| `POST /histories` | dashboard, operator | The same as JSON, with a list named `containers`, for more names than fit in a URL |
| `GET /episodes` | dashboard, operator | Reports who was held back, and when (Reading a report, above) |
| `GET /containers` | dashboard, operator | Lists containers, with their first and last snapshots' times. Takes `prefix`, `limit`, and the last page's `next` as `after` |
| `POST /keys`, `GET /keys`, `DELETE /keys/:id` | operator | Makes, lists and revokes keys. Ten minutes after login, making one takes `password` too |
| `POST /login`, `POST /logout`, `POST /password` | operator | The last takes `password` and `new_password` |
| `GET /healthz` | anyone | Says whether it's ready, but not whether its data is sound (Damaged data, below) |

`HOST` and `PORT` say where the server listens (127.0.0.1:8080), `HOSTS` lists the names that it answers
to, `DATA` is the folder for its data (data), and `STET_MEMORY` is its memory limit, such as `256M`.

## Limits
### Requests
- A batch may have 5,000 snapshots.
- One request may ask for 1,000 histories, 400 days and 100,000 intervals.
- A report has the same limits on its range. It lists up to 1,000 containers and 100 episodes of each, and
  there's no limit on how many it checks.
- A body of snapshots, or one that asks for histories, may have 4 MiB. Any body that takes over a minute
  to arrive gets 408.

### Scraping
A snapshot is kept for good, even a wrong one, and it doesn't say when its container started. So:
- **Give each container one scraper.** Any scraper's key can post for it, and two whose clocks differ
  cause false restarts, and count some periods twice.
- **Skip a reading that failed, and never post it as zeros.** Zeros show as a restart, and the next
  scrape then counts the container's whole lifetime again.
- **A restart isn't seen if every counter has caught up by the next scrape.** That gap then shows
  too little, as if it were one series.
- Throttled periods that rise by more than elapsed periods, as in +151 and +150, show as a restart,
  and that scrape's throttling is lost.

### Time
Histories and reports may take as long as they need. A report sends nothing until every container has been
read, and coarse histories may send nothing until the end, so **give a client or a proxy a long enough
timeout.** They don't hold up scrapers, and hanging up stops the work.

Histories are streamed, in gzip if the client accepts it, and whole days at 5m or coarser are cached. With
300 containers scraped each minute, four weeks at 1h took 6 s the first time and 0.4 s after that. A report
on such long-lived containers takes about as long, and shares that cache (slow/weeks.py). One on four
weeks of 10,000 that lived for an hour each took 0.3 s (test/many_pods.py).

### Memory
With 128 MB or more, a small read, such as a minute of one container, is answered at once, however large
one other key's histories, reports or bodies are. That has two limits:
- **Larger reads may wait their turn** for memory, and get 503 after five minutes in a queue. Those have
  over about 2,000 intervals, a body of over 8 KiB, or room for thousands of episodes in a report.
- **A flood of unread requests may get others a 503,** even for the smallest read, as 1,000 from one key
  did with 256 MB. Revoke a key that does that.

Raise `STET_MEMORY` if readers have to take turns for memory, or if a repeated request is no faster
because its days don't fit in the cache, which gets a 32nd of it.

## If a password leaks
Whoever has it can change it, so replace the operator. Restart with a name that has never been used,
and give the old one as `REMOVE_ADMIN`:

    ADMIN_NAME=pavel ADMIN_PASSWORD='another long password' REMOVE_ADMIN=olga tmp/main

That removes olga for good and ends her sessions, before any request is served. The server won't
start if no operator would be left. A name that's no operator's changes nothing, so check that the
log says `removed the operator`. It's safe to leave the setting in place afterward.

Her keys keep working, so that scraping goes on, and **that includes any that the thief made.** Log
in as pavel, and go through `GET /keys`, which shows when each was made and last used. Revoke each
one that you can't account for, by `DELETE /keys/:id`.

## Damaged data
The server can't repair its files, and doesn't always notice that they're damaged:
- **It starts even if stored snapshots are damaged,** as by one flipped bit. A history or a report that
  reads them gets 500. Later, perhaps after 1,000 batches, posts get 503 too, and restarting doesn't help.
- **After a kill, it starts even if its journal has been cut short,** and lacks the snapshots that were
  cut off, though they were acknowledged. With half of the journal, it had 390 of 1,000.

**`GET /healthz` says `ok` through all of that.** Watch these instead:
- The log, on standard error, for the word `damaged`, and at a start for `weren't complete lines`.
  That means the journal was cut, or only that a write was unfinished, so check `last_at` as below.
- The scrapers' replies, for any 5xx from `POST /snapshots`.
- A regular report over all the time that you keep, up to 400 days in each, for a 500 with
  `"error": "damaged"`. Days can be cached for 24 hours, so it may take that long to show.
- Each container's `last_at` in `GET /containers`, which should keep up with its scraper. After a kill,
  compare it with the last snapshot that was acknowledged, before scraping resumes.

### Backing up
Stop the server with Ctrl-C or SIGTERM, and wait until it has exited, since a copy of a running
server's folder may be unusable. Then run this where you ran the server, with the same `DATA`:

```sh
BACKUP=backup-$(date -u +%Y%m%dT%H%M%SZ).tar.gz
(umask 077 && tar -czf "$BACKUP" -C "${DATA:-data}" .)
```

Start the server again, and copy the file to another machine. Keep it private, since it has the hashes
of the keys and passwords. Keep older ones too, because a backup copies any damage that's already
there. A report over all of your data, just after that restart, shows whether its snapshots can be read.

### Restoring
**Restoring loses every snapshot that came after the backup,** unless the scrapers post them again.
**It also brings back keys and operators that were revoked or removed since,** with their old passwords
and sessions, and loses those that were added since.

Stop the server in the same way, and set `BACKUP` to the backup's file. This moves the damaged folder
aside, if it's there, and unpacks the backup in its place:

```sh
folder=${DATA:-data}
gzip -t "$BACKUP" &&
  { [ ! -e "$folder" ] || mv "$folder" "${folder%/}.damaged-$(date +%s)"; } &&
  mkdir -m 700 "$folder" &&
  tar -xzf "$BACKUP" -C "$folder"
```

Start the server where only you can reach it, as it is without `HOST`. Remove those operators again
(If a password leaks, above), one at each start, and change again any password that you had changed.
Then go through `GET /keys`, revoke those keys again, and make new ones in place of any that were lost.

## What's proved, and what's only tested
The numbers are those of the rules in NOTES.md, and `stet prove --list-claims` prints the claims.

**These are proved,** for any stored snapshots, range and resolution:
- A history's intervals cover exactly its range, and never overlap (4). Each shows just what the stored
  snapshots give it, and never more throttled periods than periods (1).
- Within a series, the intervals add up to exactly each counter's change (2). Nothing is counted across a
  restart (3), before the first snapshot or after the last.
- A cached day isn't used again once a late snapshot has changed it (6).
- A container's episodes are just those that are defined above, with the sums and peaks of its history's
  intervals (11). `shoulder` widens them just as it's described, and never changes whether there are any (13).
- Every episode has periods from a gap that reaches its peak, and so the threshold. An interval that has
  periods, all from gaps that reach the threshold, is held back (14).
- A ranking leaves out a container or an episode only if it's full of others that rank above it (12).
- If a batch gets 200, each of its snapshots has been stored. No route changes or removes one (5).
- Every route but `POST /login` and `GET /healthz` needs a session or a key (7), and none removes an
  operator.

The proofs are about requests that succeed, and don't say that a valid one does. They trust the store and
the cache to return what was put in them. They go by whole periods, so where an interval has a few from
gaps on both sides of the threshold, rounding can decide whether it's held back.

**These are only tested:**
- Requests are read correctly and held to their limits, and answers are written correctly. A report
  finds each container and its first and last snapshots, applies its options, counts it, and ranks it by
  its throttled periods and name. Tests compare whole answers with a plain model (src/model.tests).
- Each request sees the latest snapshots through the real cache (6).
- A batch is kept whole or not at all through crashes and disk faults, and a refusal names the first
  snapshot at fault (10). A failed read gives an error or a broken response, and never an empty history or
  a report that lacks a container.
- Each route takes only its own kinds of caller (7). Revoked keys, ended sessions and removed operators
  are locked out (9), and keys and passwords aren't logged or saved in the clear.
- Readers don't run the server out of memory (8), and one key doesn't hold up another's smallest read (16).
  Long reads succeed (15), don't hold up scrapers, and stop at a hang-up.
- The list of containers is right, and this page's example and its commands for backups work as shown.

`stet test --scripts` runs the tests, apart from the scripts in slow/, which take too long.
