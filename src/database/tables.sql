-- Today's tables, for reading. The server builds them by the steps in migrations.stet, and
-- test/schema.py checks that those come to just this. The server library has tables of its own, such
-- as st_member for accounts.

create table surveyor (
  id text primary key references st_member,
  license text not null unique,
  -- Licenses are compared by this. Naming a collation keeps the database's locale out of it.
  license_key text collate "C" not null generated always as (normalize(upper(lower(
    regexp_replace(normalize(license) collate "und-x-icu", '^[[:space:]]+|[[:space:]]+$', '', 'g')
  )))) stored,
  -- It shared its license with another account before licenses had keys.
  is_duplicate boolean not null default false,
  cut_offs bigint not null default 0  -- See src/holds.stet.
);
create unique index one_account_per_license on surveyor (license_key) where not is_duplicate;

create table parcel (
  id bigserial primary key,
  owner text not null,
  owner_key text collate "C" not null generated always as (key_of_owner(owner)) stored,
  status text not null default 'active' check (status in ('active', 'retired')),
  retired_by bigint,

  -- Where a lot came from. An original parcel has none of these.
  made_by bigint,
  lot_number bigint,
  parent_id bigint references parcel,  -- the parent that it has its owner from
  parent_ids bigint[] not null default array[]::bigint[],  -- all that it shares land with

  -- The boundary and the area are exact. The rest are keys for searches, from src/shape.stet.
  boundary jsonb not null,
  area text not null,
  area_key numeric not null,
  west numeric not null,
  south numeric not null,
  east numeric not null,
  north numeric not null,
  extent box not null generated always as (box(point(west, south), point(east, north))) stored,

  check ((lot_number is null) = (parent_id is null)),
  constraint one_set_of_lots unique (made_by, lot_number),
  constraint retired_by_a_filing check ((status = 'retired') = (retired_by is not null)),
  constraint made_by_a_filing check (case
    when parent_id is null then made_by is null and cardinality(parent_ids) = 0
    else made_by is not null and parent_id = any(parent_ids) end)
);
create index parcel_by_owner_key on parcel (owner_key, id);
create index parcel_by_area on parcel (area_key, id);
create index parcel_by_extent on parcel using gist (extent);
create index parcel_by_parent on parcel (parent_id, id);
create index parcel_by_retirement on parcel (retired_by, id) where retired_by is not null;

-- It has one row, which each registration and correction writes, so that they take turns.
create table county_map (edition bigint not null);

create table correction (
  id bigserial primary key,
  parcel_id bigint not null references parcel,
  former_boundary jsonb not null,
  corrected_by text not null references st_member,
  corrected_at timestamptz not null default now()
);

create table filing (
  id bigserial primary key,
  parent_id bigint references parcel,  -- null for a replat
  parent_ids bigint[] not null,  -- in ascending order
  surveyor_id text not null references surveyor,
  filed_at timestamptz not null default now(),
  status text not null default 'pending'
    check (status in ('pending', 'approved', 'rejected', 'superseded')),
  decided_by text references st_member,
  decided_at timestamptz,
  reason text,  -- for a rejection
  deed text,

  -- See src/holds.stet.
  is_held boolean not null default false,
  clear_of_cut_offs bigint,

  constraint one_parent_or_several check (case
    when parent_id is null then cardinality(parent_ids) > 1
    else parent_ids = array[parent_id] end),
  constraint only_approved_has_deed check (deed is null or status = 'approved'),
  constraint only_pending_is_held check (status = 'pending' or not is_held)
);
create unique index one_approved_filing on filing (parent_id) where status = 'approved';
create index filing_by_parent on filing (parent_id, id);
create index filing_by_surveyor on filing (surveyor_id, status, id);
create index filing_by_status on filing (status, id);

alter table parcel
  add foreign key (made_by) references filing,
  add foreign key (retired_by) references filing;

-- A filing's long columns. One change can hold or supersede a thousand filings, and each update has
-- that table's rules and checks read every column that they name.
create table plat (
  filing_id bigint primary key references filing on delete cascade,
  lots jsonb not null,
  owner_from bigint[]  -- null unless it's a replat
);

-- This finds replats by their `parent_ids`. An index on that column would have to be a GIN index, and
-- a serializable transaction doesn't protect what it reads through one.
create table replat_parent (
  parent_id bigint not null references parcel,
  filing_id bigint not null references filing,
  primary key (parent_id, filing_id)
);

-- A rejection that was taken back.
create table reopening (
  id bigserial primary key,
  filing_id bigint not null references filing,
  reason text not null,
  decided_by text not null references st_member,
  decided_at timestamptz not null,
  reopened_by text not null references st_member,
  reopened_at timestamptz not null default now()
);
create index reopening_by_filing on reopening (filing_id, id);
