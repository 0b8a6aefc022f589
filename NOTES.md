# Notes

## Open questions
- **What if throttled periods rise by more than elapsed periods between two snapshots?** The
  intervals can't then both add up to the change and stay within their elapsed periods. We take it
  as a restart that fell between the scrapes, since the count of periods that were *not* throttled
  has gone backwards. So it starts a new series, and nothing is counted across it. The cost is that
  a fully throttled container whose counters are read one period apart (+150 periods, +151
  throttled) shows a restart, and loses that scrape's throttling. We could keep the series instead,
  and carry the excess over to the next scrape.
- **Should a wrong snapshot be removable?** None is, and any scraper's key can post for any
  container. One stray reading of zeros shows as a restart, and the next scrape then shows the
  container's whole lifetime again. Two scrapers of one container whose clocks differ also cause
  false restarts, and count some periods twice. An operator's route could remove snapshots, and a
  key could be tied to a prefix of names.
- **Should a snapshot say when its container started?** A restart can't be seen if every counter has
  caught up by the next scrape, and that gap then shows too little, as if it were one series.
- **Is 100,000 intervals to a request enough?** It's under 3 hours at 100ms, and 17 days at 15s, so
  weeks of history at those resolutions take several requests.
- **Should an operator be removable?** None is, and a restart with another `ADMIN_PASSWORD` doesn't
  replace their password. So whoever knows it can always read histories and make keys.
- **How long is history kept?** The spec gives no limit, so nothing is ever removed.
- **Who may read?** The spec only gives scrapers keys. We ask dashboards for a key too, and any
  dashboard's key reads every container.

## Rules that must always hold
1. No interval shows more throttled periods than elapsed periods.
2. The intervals add up to exactly what the counters changed by, at any resolution.
3. A counter that goes backwards starts a new series, and nothing is counted across the restart.
4. The intervals never overlap, and cover exactly the range that I asked for.
5. A snapshot that was acknowledged is never lost or changed, and sending it again counts nothing
   twice.
6. A history reflects every snapshot that was acknowledged before I asked, even a late one.
7. Only a scraper's key can post snapshots, and nobody reads a history without signing in.
8. However often I scrape, and however many dashboards read at once, reading a history doesn't run
   the server out of memory.

## Other rules
- A batch is saved whole or not at all. A refusal names the first snapshot that can't be read, as with
  a missing field, an empty name or a negative counter, or else the first that breaks another rule.
- A snapshot is known by its container and its time. Sending it again is harmless, and sending other
  counters for the same time gets 409.
- A snapshot gets 400 if it has more throttled periods than periods, or its time is before 1970 or
  over ten minutes ahead of the server's clock. Anything finer than a microsecond is dropped.
- A container's name is 1 to 512 bytes, and is compared exactly. Any scraper's key can post for any
  container.
- Between two snapshots of a series, however far apart, periods are spread evenly over the time,
  throttled periods over those periods, and throttled time over the throttled periods, or over the
  time if there are none. Running totals are rounded down, so a remainder comes later.
- What a new series had counted before its first snapshot isn't shown.
- Intervals are cut at multiples of the resolution since 1970 UTC, so the first and the last may be
  short, and weeks begin on Thursdays. A resolution is rounded down to a microsecond, but a `from` or
  `to` that's finer than that gets 400. A time's digits after the nanoseconds are ignored.
- Histories come in the order asked for. A container with no snapshots gets one with nothing covered,
  and not a 404.
- Histories that are being sent share a quarter of the memory limit, and the bodies that asked for
  them a sixteenth. One key or operator gets at most three quarters of each. A request that doesn't
  fit waits its turn, and gets 503 if it spends five minutes in any one queue.
- If the server fails partway through a long response, the response breaks off, and isn't valid JSON.
  A short one gets the failure's status, such as 503 if the disk can't be read.
- Nobody can sign up. Starting the server with a new `ADMIN_NAME` adds an operator, and no route
  removes one. A key works until it's revoked, and there can be 10,000 for each purpose.
