// The database's history. Later steps undo parts of earlier ones, so read tables.sql and rules.stet
// for what it has today.
import server/db
import server/db_group
import server/db_rules
import server/idempotency_sql
import server/members_sql
import server/session_sql
import ./rules

// At startup the server runs any of these that it hasn't run before. To change a table, add a step
// at the end, and bring tables.sql up to date. Never edit a step that has shipped.
pub const all: List<db.Step> =
  before_holds + holds + license_keys + replats + reopenings + plats + owner_keys

// The tests of upgrades begin with a database that has run just these.
pub const before_holds: List<db.Step> = [
  db.app_id("79e1a3132c7b5e43"),
  idempotency_sql.create_table,
  session_sql.create_table,
  members_sql.create_table,
  db.step(
    "create_surveyor",
    """
      create table surveyor (
        id text primary key references st_member,
        license text not null unique)
      """,
  ),
  db.step(
    "create_parcel",
    """
      create table parcel (
        id bigserial primary key,
        parent_id bigint references parcel,
        owner text not null,
        status text not null default 'active' check (status in ('active', 'retired')),
        boundary jsonb not null,
        area text not null,
        area_key numeric not null,
        west numeric not null,
        south numeric not null,
        east numeric not null,
        north numeric not null,
        extent box not null generated always as (box(point(west, south), point(east, north))) stored);
      create index parcel_by_parent on parcel (parent_id, id);
      create index parcel_by_extent on parcel using gist (extent);
      create table county_map (edition bigint not null);
      insert into county_map values (0)
      """,
  ),
  db.step(
    "create_filing",
    """
      create table filing (
        id bigserial primary key,
        parent_id bigint not null references parcel,
        surveyor_id text not null references surveyor,
        lots jsonb not null,
        filed_at timestamptz not null default now(),
        status text not null default 'pending'
          check (status in ('pending', 'approved', 'rejected', 'superseded')));
      create index filing_by_parent on filing (parent_id, id);
      create index filing_by_surveyor on filing (surveyor_id, status, id);
      create index filing_by_status on filing (status, id)
      """,
  ),
  db.step(
    "add_filing_decision",
    """
      alter table filing
        add decided_by text references st_member,
        add decided_at timestamptz,
        add reason text
      """,
  ),
  db_group.create_table,

  db.step(
    "add_lots",
    """
      alter table parcel
        add lot_number bigint,
        add check ((lot_number is null) = (parent_id is null)),
        add constraint one_set_of_lots unique (parent_id, lot_number);
      create unique index one_approved_filing on filing (parent_id) where status = 'approved'
      """,
  ),
  db_rules.always(
    "retired_just_if_divided",
    "parcel",
    "(status = 'retired') = exists (select 1 from parcel lot where lot.parent_id = parcel.id)",
  ),
  rules.retired_parcel_is_final,
  db_rules.on_update("decision_is_final", "filing", "old.status = 'pending'"),
  db.step(
    "create_correction",
    """
      create table correction (
        id bigserial primary key,
        parcel_id bigint not null references parcel,
        former_boundary jsonb not null,
        corrected_by text not null references st_member,
        corrected_at timestamptz not null default now())
      """,
  ),
  rules.lot_keeps_its_boundary,
  db.step(
    "index_parcel_searches",
    """
      create index parcel_by_owner on parcel (owner, id);
      create index parcel_by_area on parcel (area_key, id)
      """,
  ),

  db_rules.always(
    "retired_just_if_approved",
    "parcel",
    """
      (status = 'retired')
        = exists (select 1 from filing where filing.parent_id = parcel.id and filing.status = 'approved')
      """,
  ),
  db_rules.always(
    "lots_are_those_filed",
    "filing",
    """
      status <> 'approved' or (
        select jsonb_agg(lot.boundary order by lot.lot_number) = filing.lots
          and min(lot.lot_number) = 1 and max(lot.lot_number) = count(*)
        from parcel lot where lot.parent_id = filing.parent_id)
      """,
  ),

  db.step(
    "add_owner_key",
    """
      alter table parcel add owner_key text collate "C" not null
        generated always as (normalize(upper(normalize(owner) collate "und-x-icu"))) stored;
      create index parcel_by_owner_key on parcel (owner_key, id);
      drop index parcel_by_owner
      """,
  ),
]

const holds: List<db.Step> = [
  // An older build would cut a surveyor off and hold nothing, so it mustn't start.
  db.step(
    "add_filing_hold",
    """
      alter table filing
        add is_held boolean not null default false,
        add constraint only_pending_is_held check (status = 'pending' or not is_held);
      update filing set is_held = true
      where status = 'pending' and surveyor_id in (select id from st_member where disabled)
      """,
  ).block_rollback(),
  rules.held_is_not_approved,
]

const license_keys: List<db.Step> = [
  // Accounts that already shared a license go on working, so all but one of those are marked as
  // duplicates. This step rewrites the table.
  db.step(
    "add_license_key",
    """
      alter table surveyor
        add is_duplicate boolean not null default false,
        add license_key text collate "C" not null generated always as (normalize(upper(lower(
          regexp_replace(normalize(license) collate "und-x-icu", '^[[:space:]]+|[[:space:]]+$', '', 'g')
        )))) stored;
      update surveyor set is_duplicate = true
      where id not in (select min(id) from surveyor group by license_key);
      create unique index one_account_per_license on surveyor (license_key) where not is_duplicate
      """,
  ),
]

const replats: List<db.Step> = [
  // A filing can have several parents, so a parcel now says which filing made it and which
  // retired it. The rules are off while old rows are filled in, since most of those are final. An
  // older build wouldn't fill in new ones, so it mustn't start.
  db.step(
    "add_several_parents",
    """
      alter table filing
        alter parent_id drop not null,
        add parent_ids bigint[],
        add owner_from bigint[];
      alter table parcel
        add parent_ids bigint[] not null default array[]::bigint[],
        add made_by bigint,
        add retired_by bigint;

      alter table filing disable trigger user;
      alter table parcel disable trigger user;
      update filing set parent_ids = array[parent_id];
      update parcel set
        parent_ids = array_remove(array[parent_id], null),
        made_by = (select id from filing where parent_id = parcel.parent_id and status = 'approved'),
        retired_by = (select id from filing where parent_id = parcel.id and status = 'approved')
      where parent_id is not null or status = 'retired';
      alter table filing enable trigger user;
      alter table parcel enable trigger user;

      alter table filing
        alter parent_ids set not null,
        add constraint one_parent_or_several check (case
          when owner_from is null then parent_id is not null and parent_ids = array[parent_id]
          else parent_id is null and cardinality(parent_ids) > 1 and owner_from <@ parent_ids end);
      alter table parcel
        add foreign key (made_by) references filing,
        add foreign key (retired_by) references filing,
        add constraint retired_by_a_filing check ((status = 'retired') = (retired_by is not null)),
        add constraint made_by_a_filing check (case
          when parent_id is null then made_by is null and cardinality(parent_ids) = 0
          else made_by is not null and parent_id = any(parent_ids) end),
        drop constraint one_set_of_lots,
        add constraint one_set_of_lots unique (made_by, lot_number);
      create index parcel_by_retirement on parcel (retired_by, id) where retired_by is not null
      """,
  ).block_rollback(),

  db.step(
    "create_replat_parent",
    """
      create table replat_parent (
        parent_id bigint not null references parcel,
        filing_id bigint not null references filing,
        primary key (parent_id, filing_id))
      """,
  ),

  rules.approval_retires_its_parents,
  db_rules.always(
    "approval_makes_its_lots",
    "filing",
    """
      case when status = 'approved' then (
          select jsonb_agg(lot.boundary order by lot.lot_number) = filing.lots
            and min(lot.lot_number) = 1 and max(lot.lot_number) = count(*)
            and (filing.owner_from is null
              or array_agg(lot.parent_id order by lot.lot_number) = filing.owner_from)
          from parcel lot where lot.made_by = filing.id)
        and parent_ids = array(
          select distinct unnest(lot.parent_ids) from parcel lot where lot.made_by = filing.id order by 1)
      else not exists (select 1 from parcel lot where lot.made_by = filing.id) end
      """,
  ),
  db_rules.drop("retired_just_if_divided"),
  db_rules.drop("retired_just_if_approved"),
  db_rules.drop("lots_are_those_filed"),
  db.step(
    "add_deed",
    "alter table filing add deed text constraint only_approved_has_deed check (deed is null or status = 'approved')",
  ),
  db_rules.on_update(
    "replat_transfer_has_a_deed",
    "filing",
    """
      new.status <> 'approved' or new.owner_from is null or new.deed is not null or not exists (
        select 1 from parcel lot join parcel parent on parent.id = any(lot.parent_ids)
        where lot.made_by = new.id and parent.retired_by = new.id and parent.owner_key <> lot.owner_key)
      """,
  ),
]

const reopenings: List<db.Step> = [
  db.step(
    "create_reopening",
    """
      create table reopening (
        id bigserial primary key,
        filing_id bigint not null references filing,
        reason text not null,
        decided_by text not null references st_member,
        decided_at timestamptz not null,
        reopened_by text not null references st_member,
        reopened_at timestamptz not null default now());
      create index reopening_by_filing on reopening (filing_id, id)
      """,
  ),
  rules.reopening_is_final,
  rules.reopening_is_kept,
  rules.decision_is_final_unless_reopened,
  db_rules.drop("decision_is_final"),

  // An older build wouldn't count cut-offs, so it mustn't start.
  db.step(
    "count_cut_offs",
    """
      alter table surveyor add cut_offs bigint not null default 0;
      alter table filing add clear_of_cut_offs bigint
      """,
  ).block_rollback(),

  // Every cut-off has added to `sign_outs` and deleted the surveyor's sessions, though so has a
  // change of their own password. So no cut-off has come since these filings were made.
  db.step(
    "clear_earlier_rejections",
    """
      alter table filing disable trigger user;
      update filing set clear_of_cut_offs = 0
      from st_member member
      where status = 'rejected' and member.id = surveyor_id and not member.disabled
        and (member.sign_outs = 0
          or exists (select 1 from st_session where who = member.id and born < filed_at));
      alter table filing enable trigger user
      """,
  ),
]

const plats: List<db.Step> = [
  // An older build would look for the lots in `filing`, so it mustn't start.
  db.step(
    "create_plat",
    """
      create table plat (
        filing_id bigint primary key references filing on delete cascade,
        lots jsonb not null,
        owner_from bigint[]);
      insert into plat select id, lots, owner_from from filing
      """,
  ).block_rollback(),
  rules.plat_is_final,
  rules.filing_has_its_plat,
  rules.approval_makes_its_lots_2,
  db_rules.on_update(
    "replat_transfer_has_a_deed_2",
    "filing",
    """
      new.status <> 'approved' or new.parent_id is not null or new.deed is not null or not exists (
        select 1 from parcel lot join parcel parent on parent.id = any(lot.parent_ids)
        where lot.made_by = new.id and parent.retired_by = new.id and parent.owner_key <> lot.owner_key)
      """,
  ),
  db_rules.drop("approval_makes_its_lots"),
  db_rules.drop("replat_transfer_has_a_deed"),

  // `cluster` rewrites the table without the old values. Otherwise each row's next update would
  // have to delete them.
  db.step(
    "drop_filing_lots",
    """
      alter table filing
        drop constraint one_parent_or_several,
        drop lots,
        drop owner_from,
        add constraint one_parent_or_several check (case
          when parent_id is null then cardinality(parent_ids) > 1
          else parent_ids = array[parent_id] end);
      cluster filing using filing_pkey
      """,
  ),
]

const owner_keys: List<db.Step> = [
  // This begins as add_owner_key did, so names that were the same stay so.
  rules.create_key_of_owner,

  // This rewrites the table. An older build would search by other keys, so it mustn't start.
  db_rules.drop("replat_transfer_has_a_deed_2"),
  db.step(
    "rekey_owners",
    """
      alter table parcel drop owner_key;
      alter table parcel add owner_key text collate "C" not null
        generated always as (key_of_owner(owner)) stored;
      create index parcel_by_owner_key on parcel (owner_key, id)
      """,
  ).block_rollback(),

  // This says what the dropped rule did. In just the same words, it would meet a stale plan, and
  // log an error.
  rules.replat_transfer_has_a_deed_3,
]
