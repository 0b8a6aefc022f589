# Reviews

## 2027-01-07, at d850038
I found two bugs, both in serving reads. I found no wrong number, lost snapshot or hole in access.

### Bugs
**1. A valid request for weeks of history at a coarse resolution gets 500.**
- Input: with the default settings, store ten weeks of 300 containers that are scraped every 15 s. Ask
  `POST /histories` for all of them over the ten weeks, at `30d`, `90d` or `1y`. Or store four weeks of
  50 that are scraped each second, and ask at `1d` or `1w`.
- Right answer: 200, with the histories. SPEC.md has reviews fetch "weeks of history across hundreds
  of containers", and these are far inside README.md's 1,000 histories, 400 days and 100,000 intervals.
- What it did: each of the five got 500 after 20 s, with `"error": "unsure"` and "this needs more CPU
  time than a request's limit of 20000 ms". The larger answers at `1h` succeeded in about 25 s, and so
  did reports on the same data. I repeated two of the five, and both worked the second time.
- A quick way to see it: store 860,000 snapshots of one container, 100 ms apart from a midnight. Name
  it 300 times, from a microsecond after that midnight until the next, at `1d`. A faster machine may
  need more names.

**2. On a small server, one dashboard's key holds up another's smallest read.** This one is minor.
- Input: with `STET_MEMORY=128M`, store two snapshots of `web`, four weeks apart. One key names `web`
  300 times for those weeks at `30s`, without gzip, and doesn't read the response. Another key then
  asks for one minute of `web` at `1m`.
- Right answer: the second is answered at once. NOTES.md gives one key at most three quarters of the
  memory for responses, and README.md said that a dashboard that stops reading leaves room for others.
- What it did: the second waited 59 s. Behind a report on 5,000 such containers at `30s`, it waited
  17 s. With `256M`, both took 3 ms or less.

### For the owner to decide
README.md or NOTES.md allows each of these. I tried them, and they could hurt a user.
- **At a resolution finer than the scrapes, rounding makes and hides episodes.** With a scrape each
  minute, an hour at a steady 25% is one episode at `1m` with `min_duration=5m`, and none at `15s`. Ten
  minutes at a steady 21% have 60 episodes at `1s`, and so do ten at 1% at `100ms`. Should a report
  refuse such a resolution, or say that it's finer than the scrapes?
- **One reading of zeros spoils a report for good.** Periods of 1,000,000, 0 and 1,001,200, a minute
  apart, gave a one-minute episode with all 500,000 of the container's throttled periods, which ranked
  first. Any scraper's key can post one, and nobody can remove it.
- A container that rose by 150 periods and 151 throttled showed a restart, and no throttling.
- Two scrapers with clocks 2 s apart turned 6,000 periods into 6,090, with 9 false restarts.
- A restart whose counters had caught up showed as none. A fully throttled minute among ten without a
  scrape gave no episode.
- A misspelled `REMOVE_ADMIN` starts without a warning, and the leaked session still works.
- With `256M`, four weeks of one container at `30s` waited 58 s behind one other key that had stopped
  reading a response of nearly 100,000 intervals.
- NOTES.md's open question stands: 40%, 15% and 40% at `shoulder=10` are one episode. I agree with
  that, since two would count those minutes twice.

### What else I tried, and found right
- About 63,000 reports and 21,000 requests for histories against a model of my own, from 1 µs to a
  week. They had shoulders, ties, restarts, counters near 2^63, late and repeated snapshots, and names
  with NULs, quotes and accents. I paged through 21,000 containers too.
- Empty, repeated and oddly written options, times and JSON, with leap seconds, 1970 and 9999.
- A stranger and each kind of caller on the routes for data and keys, a revoked key, a removed
  operator, and 10,000 keys.
- Four scrapers that disagree at once, and twelve kills during writes. All 2,447 acknowledged batches
  were kept, and none was kept in part.
- Readers that hang up while others read the same days, and 600 reports at once with `256M`. Of 40 of
  the largest batches at once there, 26 got 500 or 503 for low memory, and succeeded when sent again.
- A table's file cut short, and a second server on the same data through a link. Neither starts.

## 2027-01-07, a second review, at c6f76e7
The code hasn't changed, so I looked where the review above didn't. I found one more bug, a wrong
answer in reports. I number it 3, since README.md points to the first two by number.

### Bug
**3. A container that was hardly throttled is reported as held back at 100%, at ordinary resolutions.**
- Input, on 2027-01-05, as periods, throttled periods and throttled time: `calm` has (0, 0, 0) at
  12:00:00.05 and (600, 1, 1000) at 12:01:00.05. That's a scraper that runs each minute and reads 50 ms
  late. Ask `GET /episodes` from 12:00 to 12:05 at `1m`.
- Right answer: 1 checked and 0 held back. One period in 600 was throttled, and the threshold is 25%.
- What it did: `calm` is held back from 12:01 to 12:02, with (1, 1, 1000) and a `peak_percent` of 100.
  It's listed even at `threshold=100`.
- I saw it at a container's latest snapshot, before a restart, and where it goes idle. So it affects
  running containers as well as pods that have ended. With a scrape each minute, 50 ms late unless
  it says otherwise:
  - Of 300 containers at a steady 1%, read 5 to 300 ms late, all 300 were held back. With their scrapes
    spread over the whole minute, 4 were.
  - A real episode gets a false peak. An hour at a steady 30% had a peak of 100, at its very end.
  - `min_duration` doesn't always help. A job that ran for an hour at 1 in 600 and then sat idle had an
    episode for the first *idle* hour, at `1h` with `min_duration=1h` and `threshold=100`.
  - It can change the ranks. With `shoulder=10`, an hour at a steady 10% became an episode with 3,541
    throttled periods, and ranked above a container that was fully throttled for five minutes.
  - Scrapes that are exactly on the minute show it too, with `from` at 12:59:59.9 and `1h`.
- Why I count it: the reports do follow the ticket's definition and NOTES.md's rounding, so no claim is
  broken, and a model of those rules agrees with them. But no owner would want these answers, and
  README.md warns of made-up episodes only "at a resolution finer than the scrapes".

### For the owner to decide
- **A body that never ends keeps its share of memory.** Two keys each began a chunked `POST /histories`,
  and sent a space every 20 s. With `256M`, an operator's smallest `POST /histories` then waited five
  minutes and got 503. With `128M` one key was enough, which is much like bug 2, so try it when that's
  fixed. `GET /histories` still worked.
- **One damaged byte can stop all scraping, while `GET /healthz` says `ok`.** I flipped a bit in a
  table's file. The server started, one container's history and the report on all containers got 500,
  and 385 batches later posts began to get 503. The log names the file. That's the store's documented
  way, but README.md says nothing about backups.
- After a kill, a journal that's cut in half starts with 390 of 1,000 acknowledged snapshots. The log
  says only that it removed 350 bytes. After a clean stop, the same damage is refused.
- A report's time grows with every container that was ever stored, and none can be removed. With a
  million old pods, one hour that had 120 of them took 10 s, and 33 s with eight such reports at once.
- With `256M`, 1,000 unread requests from one key got another key's smallest read a 503 after 29 s.
  500 didn't delay it, and scrapers weren't held up either way.
- A key that was revoked during a long response was cut off, but its client read on for 16 s.

### What else I tried, and found right
- The journal and the small files beside it, each halved, emptied, removed or with a bit flipped, after
  a kill and after a clean stop. Except as above, the server had every snapshot or didn't start.
- Replacing the data folder while it's in use (503), and files that can't grow (507, and then it
  recovers). Just what was acknowledged was kept. SIGTERM breaks off a long response visibly.
- 30,000 mangled batches, with bad UTF-8, deep nesting and repeated fields. None got a 500. Counters
  that are written with points or exponents are exact or refused.
- 28 odd names in URLs, and 961 pairs of `prefix` and `after` in the list of containers.
- HEAD, HTTP/1.0, eight forms of `accept-encoding`, and repeats with an `idempotency-key`.
- Replacing an operator when the new password is missing or too short, or the name differs only by
  case. A key's `last_used_at` outlasts a restart, though it can be two minutes behind.
- With `128M`: 1,000 histories of 100,000 intervals, 400 days of 1,000 containers through the cache,
  400 scrapers or lists at once, and 300 wrong logins. The server stayed under 90 MB. Of 800 lists with
  the longest escaped names, 8 got 503.
