#!/usr/bin/env python3
# The register only grows, so one place can come to have more boundaries than fit in a request's
# memory, as when a large tract's lots are split off one at a time. Filing that many is slow, so this
# adds them with psql.
from office import Office, psql

# Parcel n is a strip of 1,000 corners, from y = 4x + n to y = 4x + n + 1. So every one's extent has
# the points that are looked for.
STRIPS = """
    insert into parcel (owner, boundary, area, area_key, west, south, east, north)
    select 'Ann', (
        select jsonb_agg(jsonb_build_object('x', x::text, 'y', (4 * x + n + i / 500)::text) order by i)
        from generate_series(0, 999) i, least(i, 999 - i) x),
      '499', 499, 0, n, 499, n + 1997
    from generate_series(1, 1500) n order by n
"""


def ids_at(x, y):
    return [parcel["id"] for parcel in office.get(f"/parcels?x={x}&y={y}")["items"]]


with Office() as office:
    psql(STRIPS)
    assert ids_at(250, 1900) == [899, 900]
    assert ids_at(100, 1900) == [1499, 1500]
