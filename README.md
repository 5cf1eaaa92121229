# Earthquake arrival picking queue

An HTTP service that asks analysts for the station readings that would best pin down an earthquake.
