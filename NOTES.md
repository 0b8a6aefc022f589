# Notes

## Rules that must always hold
1. No interval shows more throttled periods than elapsed periods.
2. The intervals add up to exactly what the counters changed by, at any resolution.
3. A counter that goes backwards starts a new series, and nothing is counted across the restart.
4. The intervals never overlap, and cover exactly the range that I asked for.
5. A snapshot that was acknowledged is never lost or changed, and sending it again counts nothing
   twice.
6. A history reflects every snapshot that was acknowledged before I asked, even a late one.
7. Only a scraper's key can post snapshots, and nobody reads a history or a report without signing
   in.
8. However often I scrape, and however many dashboards read at once, reading a history doesn't run
   the server out of memory.
9. A removed operator can never again sign in or use a session, and removing one loses no key or
   snapshot.
10. A refused batch stores nothing, and names the first snapshot at fault.
11. A report has the histories' intervals and sums. An interval's *percent* is that of its own
    periods, kept between the lowest and highest percents of the gaps that give it any. Going by that
    percent, a report misses no episode, invents or splits none, and counts no interval twice.
12. No container that's left out of a report ranks above one that's listed, and the same goes for a
    container's episodes.
13. However many containers, episodes and readers there are, reports don't run the server out of
    memory.
14. Without `shoulder`, or with it equal to `threshold`, no episode is widened.
15. `shoulder` never changes `checked`, or which containers are held back.
16. No episode has an interval whose percent (rule 11) is below `shoulder`.
17. A container is held back only if one of its gaps reaches the threshold, and no peak is above its
    highest gap. An interval that has periods, all from gaps that reach it, is always held back.
18. A valid request for histories never fails because working them out takes long.
19. A few stalled requests from one key never hold up another key's smallest read, with 128 MB or more.

## Other rules
- A batch is saved whole or not at all. A refusal has the status and the reason of the first
  snapshot at fault, whatever the faults are. A body that isn't JSON, or is over a limit, is refused
  as a whole.
- A snapshot is known by its container and its time. Sending it again is harmless, and sending other
  counters for the same time gets 409.
- A snapshot gets 400 if it has more throttled periods than periods, or its time is before 1970 or
  over ten minutes ahead of the server's clock. Anything finer than a microsecond is dropped.
- Snapshots are kept for good, and for now that includes a wrong one.
- A container's name is 1 to 512 bytes, and is compared exactly.
- Any scraper's key posts for any container, and any dashboard's key reads them all.
- Throttled periods that rise by more than elapsed periods start a new series, since the count of
  periods that were *not* throttled has gone backwards.
- A snapshot doesn't say when its container started.
- Between two snapshots of a series, however far apart, periods are spread evenly over the time,
  throttled periods over those periods, and throttled time over the throttled periods, or over the
  time if there are none. Running totals are rounded down, so a remainder comes later.
- What a new series had counted before its first snapshot isn't shown.
- Intervals are cut at multiples of the resolution since 1970 UTC, so the first and the last may be
  short, and weeks begin on Thursdays. A resolution is rounded down to a microsecond, but a `from` or
  `to` that's finer than that gets 400, however many digits it has. Trailing zeros are fine.
- A request may ask for 100,000 intervals, so weeks at a fine resolution take several requests.
- Histories come in the order asked for. A container with no snapshots gets one with nothing covered,
  and not a 404.
- A report reflects every snapshot that was acknowledged before I asked. Each container is read as it
  stood at one moment, so a batch that arrives meanwhile may show for some containers and not others.
- A report's `min_duration` is rounded down to a microsecond, as a resolution is. It may be zero in
  any unit, but not negative. An empty `prefix` is like none, and any other empty value gets 400.
- `min_duration` is asked of each run at `threshold`, before it's widened, so short runs never add up
  to an episode. A short run that an episode widens over is part of it, and may hold its peak.
- Episodes that widen into each other become one, since showing both would count intervals twice.
  Minutes at 40%, 15% and 40% are two episodes, but one at `shoulder=10`.
- A report takes about as long with `shoulder` as without it.
- A report spends next to nothing on the time before a container's first snapshot or after its last.
  On a long-lived container, it takes no longer than the history does. It doesn't hold up scrapers.
- Histories and reports share a quarter of the memory limit until they're sent. If that's full, those
  that need up to 2 MB (about 2,000 intervals) share a spare sixteenth. Bodies of over 8 KiB that ask
  for histories share a sixteenth too. One that's sent in chunks first takes 96 KiB of a 32nd, and
  counts as 4 MiB if it's over 8 KiB.
- One key or operator gets at most three quarters of each of those, or else one request that's larger.
  A request that doesn't fit waits its turn, and gets 503 if it spends five minutes in any one queue.
- On any route, a body gets 408 once the server has spent a minute in all waiting for it. Time in a
  queue doesn't count.
- If the server fails partway through a long response, the response breaks off, and isn't valid JSON.
  A short one gets the failure's status, such as 503 if the disk can't be read. So does a report of
  any length, since none of it is sent until every container has been read.
- Nobody can sign up. Starting the server with a new `ADMIN_NAME` adds an operator. A name is added
  only once, so it neither resets a password nor brings back an operator who was removed.
- `REMOVE_ADMIN` removes one operator and ends their sessions, after `ADMIN_NAME` is dealt with and
  before any request is served. No route removes one. As at login, the name's case and any space
  around it are ignored. An empty name, or one that's no operator's, changes nothing. If no operator
  would be left, the server removes nobody, says why and doesn't start.
- A key works until it's revoked, even if the operator who made it is removed. There can be 10,000
  for each purpose.
