# Reviews

## 2027-01-07, at d850038
I found two bugs, both in serving reads. I found no wrong number, lost snapshot or hole in access.

### Bugs
**1. A valid request for weeks of history at a coarse resolution gets 500.**
- Input: with the default settings, store ten weeks of 300 containers that are scraped every 15 s. Ask
  `POST /histories` for all of them over the ten weeks, at `30d`, `90d` or `1y`. Or store four weeks of
  50 that are scraped each second, and ask at `1d` or `1w`.
- Right answer: 200, with the histories. SPEC.md has reviews fetch "weeks of history across hundreds
  of containers", and these are far inside README.md's 1,000 histories, 400 days and 100,000 intervals.
- What it did: each of the five got 500 after 20 s, with `"error": "unsure"` and "this needs more CPU
  time than a request's limit of 20000 ms". The larger answers at `1h` succeeded in about 25 s, and so
  did reports on the same data. I repeated two of the five, and both worked the second time.
- A quick way to see it: store 860,000 snapshots of one container, 100 ms apart from a midnight. Name
  it 300 times, from a microsecond after that midnight until the next, at `1d`. A faster machine may
  need more names.

**2. On a small server, one dashboard's key holds up another's smallest read.** This one is minor.
- Input: with `STET_MEMORY=128M`, store two snapshots of `web`, four weeks apart. One key names `web`
  300 times for those weeks at `30s`, without gzip, and doesn't read the response. Another key then
  asks for one minute of `web` at `1m`.
- Right answer: the second is answered at once. NOTES.md gives one key at most three quarters of the
  memory for responses, and README.md said that a dashboard that stops reading leaves room for others.
- What it did: the second waited 59 s. Behind a report on 5,000 such containers at `30s`, it waited
  17 s. With `256M`, both took 3 ms or less.

### For the owner to decide
README.md or NOTES.md allows each of these. I tried them, and they could hurt a user.
- **At a resolution finer than the scrapes, rounding makes and hides episodes.** With a scrape each
  minute, an hour at a steady 25% is one episode at `1m` with `min_duration=5m`, and none at `15s`. Ten
  minutes at a steady 21% have 60 episodes at `1s`, and so do ten at 1% at `100ms`. Should a report
  refuse such a resolution, or say that it's finer than the scrapes?
- **One reading of zeros spoils a report for good.** Periods of 1,000,000, 0 and 1,001,200, a minute
  apart, gave a one-minute episode with all 500,000 of the container's throttled periods, which ranked
  first. Any scraper's key can post one, and nobody can remove it.
- A container that rose by 150 periods and 151 throttled showed a restart, and no throttling.
- Two scrapers with clocks 2 s apart turned 6,000 periods into 6,090, with 9 false restarts.
- A restart whose counters had caught up showed as none. A fully throttled minute among ten without a
  scrape gave no episode.
- A misspelled `REMOVE_ADMIN` starts without a warning, and the leaked session still works.
- With `256M`, four weeks of one container at `30s` waited 58 s behind one other key that had stopped
  reading a response of nearly 100,000 intervals.
- NOTES.md's open question stands: 40%, 15% and 40% at `shoulder=10` are one episode. I agree with
  that, since two would count those minutes twice.

### What else I tried, and found right
- About 63,000 reports and 21,000 requests for histories against a model of my own, from 1 µs to a
  week. They had shoulders, ties, restarts, counters near 2^63, late and repeated snapshots, and names
  with NULs, quotes and accents. I paged through 21,000 containers too.
- Empty, repeated and oddly written options, times and JSON, with leap seconds, 1970 and 9999.
- A stranger and each kind of caller on the routes for data and keys, a revoked key, a removed
  operator, and 10,000 keys.
- Four scrapers that disagree at once, and twelve kills during writes. All 2,447 acknowledged batches
  were kept, and none was kept in part.
- Readers that hang up while others read the same days, and 600 reports at once with `256M`. Of 40 of
  the largest batches at once there, 26 got 500 or 503 for low memory, and succeeded when sent again.
- A table's file cut short, and a second server on the same data through a link. Neither starts.
