# Notes

## Rules that must always hold
1. No interval shows more throttled periods than elapsed periods.
2. The intervals add up to exactly what the counters changed by, at any resolution.
3. A counter that goes backwards starts a new series, and nothing is counted across the restart.
4. The intervals never overlap, and cover exactly the range that I asked for.
5. A snapshot that was acknowledged is never lost or changed, and sending it again counts nothing
   twice.
6. A history or a report reflects every snapshot that was acknowledged before I asked, even a late one.
7. Only a scraper's key can post snapshots, and nobody reads a history or a report without signing
   in.
8. However often I scrape, and however many containers, episodes and readers there are, histories and
   reports don't run the server out of memory.
9. A removed operator can never again sign in or use a session, and removing one loses no key or
   snapshot.
10. A batch is saved whole or not at all. A refused one stores nothing, and names the first snapshot
    at fault.
11. A report has the histories' intervals and sums. An interval's *percent* is that of its own
    periods, kept between the lowest and highest percents of the gaps that give it any. Going by that
    percent, a report misses no episode, invents or splits none, and counts no interval twice.
12. No container that's left out of a report ranks above one that's listed, and the same goes for a
    container's episodes.
13. `shoulder` never changes `checked`, or which containers are held back, and no episode has an
    interval whose percent is below it. Without it, or with it equal to `threshold`, none is widened.
14. A container is held back only if one of its gaps reaches the threshold, and no peak is above its
    highest gap's percent. An interval that has periods, all from gaps that reach the threshold, is
    always held back.
15. A valid request for histories never fails because working them out takes long.
16. A few stalled requests from one key never hold up another key's smallest read, with 128 MB or more.

## Other rules
### Snapshots
- A refused batch gets the status and the reason of its first snapshot at fault, whatever the faults
  are. A body that isn't JSON, or is over a limit, is refused as a whole.
- A snapshot is known by its container and its time, so other counters for the same time get 409.
- A snapshot gets 400 if it has more throttled periods than periods, or its time is before 1970 or
  over ten minutes ahead of the server's clock. Anything finer than a microsecond is dropped.
- A container's name is 1 to 512 bytes, and is compared exactly.

### Histories
- Within a gap, however long, periods are spread evenly over the time, throttled periods over those
  periods, and throttled time over the throttled periods, or over the time if there are none. Running
  totals are rounded down, so a remainder comes later.
- What a new series had counted before its first snapshot isn't shown.
- Intervals are cut at multiples of the resolution since 1970 UTC, so the first and the last may be
  short, and weeks begin on Thursdays. A resolution is rounded down to a microsecond, but a `from` or
  `to` that's finer than that gets 400, however many digits it has. Trailing zeros are fine.
- Histories come in the order asked for. A container with no snapshots gets one with nothing covered,
  and not a 404.

### Reports
- Each container is read as it stood at one moment, so a batch that arrives during a report may show
  for some containers and not others.
- `min_duration` is rounded down to a microsecond, as a resolution is. It may be zero in any unit, but
  not negative. An empty `prefix` is like none, and any other empty value gets 400.
- Runs that are shorter than `min_duration` never add up to an episode. One that an episode widens
  over is part of it, and may hold its peak.
- A report takes about as long with `shoulder` as without it.
- A report spends next to nothing on the time before a container's first snapshot or after its last.
  On a long-lived container, it takes no longer than the history does. It doesn't hold up scrapers.

### Memory and failures
- Histories and reports share a quarter of the memory limit until they're sent. If that's full, those
  that need up to 2 MB (about 2,000 intervals) share a spare sixteenth. Bodies of over 8 KiB that ask
  for histories share a sixteenth too. One that's sent in chunks first takes 96 KiB of a 32nd, and
  counts as 4 MiB if it's over 8 KiB.
- One key or operator gets at most three quarters of each of those, or else one request that's larger.
  A request that doesn't fit may wait five minutes in each queue.
- The minute that a body gets, on any route, is all of the time that the server spends waiting for it.
  Time in a queue doesn't count.
- If the server fails partway through a long response, the response breaks off, and isn't valid JSON.
  A short one gets the failure's status, such as 503 if the disk can't be read. So does a report of
  any length.

### Operators and keys
- Nobody can sign up. Starting the server with a new `ADMIN_NAME` adds an operator. A name is added
  only once, so it neither resets a password nor brings back an operator who was removed.
- `REMOVE_ADMIN` names one operator, and is dealt with after `ADMIN_NAME`. No route removes one. As at
  login, the name's case and any space around it are ignored, and an empty name changes nothing. If no
  operator would be left, the server removes nobody, and says why it won't start.
- Any dashboard's key reads every container.
- A key works until it's revoked. There can be 10,000 for each purpose.
