# Throttling History Service
Stores the CPU throttling counters that are scraped from containers, and serves them as histories.
