# Parcel Subdivision Registry

An HTTP service on Postgres for a county's land records office. SPEC.md says what it's for.
