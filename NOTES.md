# Notes

## Open questions
- **What if throttled periods rise by more than elapsed periods between two snapshots?** The
  intervals can't then both add up to the change and stay within their elapsed periods. We take it
  as a restart that fell between the scrapes, since the count of periods that were *not* throttled
  has gone backwards. So it starts a new series, and nothing is counted across it.
- **How long is history kept?** The spec gives no limit, so nothing is ever removed.
- **Who may read?** The spec only gives scrapers keys. We ask dashboards for a key too, and any
  dashboard's key reads every container.

## Rules that must always hold
1. No interval shows more throttled periods than elapsed periods.
2. The intervals add up to exactly what the counters changed by, at any resolution.
3. A counter that goes backwards starts a new series, and nothing is counted across the restart.
4. The intervals never overlap, and cover exactly the range that I asked for.
5. A snapshot that was acknowledged is never lost or changed, and sending it again counts nothing
   twice.
6. A history reflects every snapshot that was acknowledged before I asked, even a late one.
7. Only a scraper's key can post snapshots, and nobody reads a history without signing in.
