// The tables, and the accounts that are kept in them.
import server/db
import server/db_group
import server/db_rules
import server/idempotency_sql
import server/members_sql
import server/session_sql

pub const accounts = members_sql.Accounts {}

pub type Migrations {}

// At startup the server runs any of these that it hasn't run before. To change a table, add a step
// at the end, and never edit one that has run.
pub Migrations is db.Schema {
  steps = [
    db.app_id("79e1a3132c7b5e43"),
    idempotency_sql.create_table,
    session_sql.create_table,
    members_sql.create_table,
    db.step(
      "create_surveyor",
      """
        create table surveyor (
          id text primary key references st_member,
          license text not null unique)
        """,
    ),
    db.step(
      "create_parcel",
      """
        create table parcel (
          id bigserial primary key,
          parent_id bigint references parcel,
          owner text not null,
          status text not null default 'active' check (status in ('active', 'retired')),
          boundary jsonb not null,
          area text not null,
          area_key numeric not null,
          west numeric not null,
          south numeric not null,
          east numeric not null,
          north numeric not null,
          extent box not null generated always as (box(point(west, south), point(east, north))) stored);
        create index parcel_by_parent on parcel (parent_id, id);
        create index parcel_by_extent on parcel using gist (extent);
        create table county_map (edition bigint not null);
        insert into county_map values (0)
        """,
    ),
    db.step(
      "create_filing",
      """
        create table filing (
          id bigserial primary key,
          parent_id bigint not null references parcel,
          surveyor_id text not null references surveyor,
          lots jsonb not null,
          filed_at timestamptz not null default now(),
          status text not null default 'pending'
            check (status in ('pending', 'approved', 'rejected', 'superseded')));
        create index filing_by_parent on filing (parent_id, id);
        create index filing_by_surveyor on filing (surveyor_id, status, id);
        create index filing_by_status on filing (status, id)
        """,
    ),
    db.step(
      "add_filing_decision",
      """
        alter table filing
          add decided_by text references st_member,
          add decided_at timestamptz,
          add reason text
        """,
    ),
    db_group.create_table,

    // Whatever writes to these tables, a parcel can't be subdivided twice.
    db.step(
      "add_lots",
      """
        alter table parcel
          add lot_number bigint,
          add check ((lot_number is null) = (parent_id is null)),
          add constraint one_set_of_lots unique (parent_id, lot_number);
        create unique index one_approved_filing on filing (parent_id) where status = 'approved'
        """,
    ),
    db_rules.always(
      "retired_just_if_divided",
      "parcel",
      "(status = 'retired') = exists (select 1 from parcel lot where lot.parent_id = parcel.id)",
    ),
    db_rules.on_update("retired_parcel_is_final", "parcel", "old.status = 'active'"),
    db_rules.on_update("decision_is_final", "filing", "old.status = 'pending'"),
    db.step(
      "create_correction",
      """
        create table correction (
          id bigserial primary key,
          parcel_id bigint not null references parcel,
          former_boundary jsonb not null,
          corrected_by text not null references st_member,
          corrected_at timestamptz not null default now())
        """,
    ),
    db_rules.on_update(
      "lot_keeps_its_boundary",
      "parcel",
      "old.parent_id is null or new.boundary = old.boundary",
    ),
    db.step(
      "index_parcel_searches",
      """
        create index parcel_by_owner on parcel (owner, id);
        create index parcel_by_area on parcel (area_key, id)
        """,
    ),

    // An approval is proved right for the lots that were filed. These tie the saved rows to those.
    db_rules.always(
      "retired_just_if_approved",
      "parcel",
      """
        (status = 'retired')
          = exists (select 1 from filing where filing.parent_id = parcel.id and filing.status = 'approved')
        """,
    ),
    db_rules.always(
      "lots_are_those_filed",
      "filing",
      """
        status <> 'approved' or (
          select jsonb_agg(lot.boundary order by lot.lot_number) = filing.lots
            and min(lot.lot_number) = 1 and max(lot.lot_number) = count(*)
          from parcel lot where lot.parent_id = filing.parent_id)
        """,
    ),

    // Searches go by this key. The collation is named so that it doesn't depend on the database's
    // locale. This step rewrites the table, so stop any older build first.
    db.step(
      "add_owner_key",
      """
        alter table parcel add owner_key text collate "C" not null
          generated always as (normalize(upper(normalize(owner) collate "und-x-icu"))) stored;
        create index parcel_by_owner_key on parcel (owner_key, id);
        drop index parcel_by_owner
        """,
    ),

    // An older build would cut a surveyor off and hold nothing, so it mustn't start.
    db.step(
      "add_filing_hold",
      """
        alter table filing
          add is_held boolean not null default false,
          add constraint only_pending_is_held check (status = 'pending' or not is_held);
        update filing set is_held = true
        where status = 'pending' and surveyor_id in (select id from st_member where disabled)
        """,
    ).block_rollback(),
    db_rules.on_update(
      "held_is_not_approved",
      "filing",
      "not old.is_held or new.status <> 'approved'",
    ),

    // Licenses are compared by this key. Accounts that already shared one go on working, so all but
    // one of those are marked as duplicates. This step rewrites the table, as add_owner_key does.
    db.step(
      "add_license_key",
      """
        alter table surveyor
          add is_duplicate boolean not null default false,
          add license_key text collate "C" not null generated always as (normalize(upper(lower(
            regexp_replace(normalize(license) collate "und-x-icu", '^[[:space:]]+|[[:space:]]+$', '', 'g')
          )))) stored;
        update surveyor set is_duplicate = true
        where id not in (select min(id) from surveyor group by license_key);
        create unique index one_account_per_license on surveyor (license_key) where not is_duplicate
        """,
    ),

    // A filing can have several parents, so a parcel now says which filing made it and which
    // retired it. The rules are off while old rows are filled in, since most of those are final. An
    // older build wouldn't fill in new ones, so it mustn't start.
    db.step(
      "add_several_parents",
      """
        alter table filing
          alter parent_id drop not null,
          add parent_ids bigint[],
          add owner_from bigint[];
        alter table parcel
          add parent_ids bigint[] not null default array[]::bigint[],
          add made_by bigint,
          add retired_by bigint;

        alter table filing disable trigger user;
        alter table parcel disable trigger user;
        update filing set parent_ids = array[parent_id];
        update parcel set
          parent_ids = array_remove(array[parent_id], null),
          made_by = (select id from filing where parent_id = parcel.parent_id and status = 'approved'),
          retired_by = (select id from filing where parent_id = parcel.id and status = 'approved')
        where parent_id is not null or status = 'retired';
        alter table filing enable trigger user;
        alter table parcel enable trigger user;

        alter table filing
          alter parent_ids set not null,
          add constraint one_parent_or_several check (case
            when owner_from is null then parent_id is not null and parent_ids = array[parent_id]
            else parent_id is null and cardinality(parent_ids) > 1 and owner_from <@ parent_ids end);
        alter table parcel
          add foreign key (made_by) references filing,
          add foreign key (retired_by) references filing,
          add constraint retired_by_a_filing check ((status = 'retired') = (retired_by is not null)),
          add constraint made_by_a_filing check (case
            when parent_id is null then made_by is null and cardinality(parent_ids) = 0
            else made_by is not null and parent_id = any(parent_ids) end),
          drop constraint one_set_of_lots,
          add constraint one_set_of_lots unique (made_by, lot_number);
        create index parcel_by_retirement on parcel (retired_by, id) where retired_by is not null
        """,
    ).block_rollback(),

    // This finds replats by their `parent_ids`. An index on that column would have to be a GIN
    // index, and a serializable transaction doesn't protect what it reads through one.
    db.step(
      "create_replat_parent",
      """
        create table replat_parent (
          parent_id bigint not null references parcel,
          filing_id bigint not null references filing,
          primary key (parent_id, filing_id))
        """,
    ),

    // These take the place of the three rules that went by `parent_id`. A parcel is retired by only
    // one filing, so it can't be the parent of two that are approved.
    db_rules.always(
      "approval_retires_its_parents",
      "filing",
      """
        array(select parent.id from parcel parent where parent.retired_by = filing.id order by 1)
          = case when status = 'approved' then parent_ids else array[]::bigint[] end
        """,
    ),
    db_rules.always(
      "approval_makes_its_lots",
      "filing",
      """
        case when status = 'approved' then (
            select jsonb_agg(lot.boundary order by lot.lot_number) = filing.lots
              and min(lot.lot_number) = 1 and max(lot.lot_number) = count(*)
              and (filing.owner_from is null
                or array_agg(lot.parent_id order by lot.lot_number) = filing.owner_from)
            from parcel lot where lot.made_by = filing.id)
          and parent_ids = array(
            select distinct unnest(lot.parent_ids) from parcel lot where lot.made_by = filing.id order by 1)
        else not exists (select 1 from parcel lot where lot.made_by = filing.id) end
        """,
    ),
    db_rules.drop("retired_just_if_divided"),
    db_rules.drop("retired_just_if_approved"),
    db_rules.drop("lots_are_those_filed"),
    db.step(
      "add_deed",
      "alter table filing add deed text constraint only_approved_has_deed check (deed is null or status = 'approved')",
    ),
    db_rules.on_update(
      "replat_transfer_has_a_deed",
      "filing",
      """
        new.status <> 'approved' or new.owner_from is null or new.deed is not null or not exists (
          select 1 from parcel lot join parcel parent on parent.id = any(lot.parent_ids)
          where lot.made_by = new.id and parent.retired_by = new.id and parent.owner_key <> lot.owner_key)
        """,
    ),

    // A rejection that's taken back moves from its filing to a row here, which is kept for good.
    db.step(
      "create_reopening",
      """
        create table reopening (
          id bigserial primary key,
          filing_id bigint not null references filing,
          reason text not null,
          decided_by text not null references st_member,
          decided_at timestamptz not null,
          reopened_by text not null references st_member,
          reopened_at timestamptz not null default now());
        create index reopening_by_filing on reopening (filing_id, id)
        """,
    ),
    db_rules.on_update("reopening_is_final", "reopening", "false"),
    db_rules.on_delete("reopening_is_kept", "reopening", "false"),
    db_rules.on_update(
      "decision_is_final_unless_reopened",
      "filing",
      """
        old.status = 'pending' or (old.status = 'rejected' and new.status = 'pending' and exists (
          select 1 from reopening kept
          where kept.filing_id = old.id
            and (kept.reason, kept.decided_by, kept.decided_at) = (old.reason, old.decided_by, old.decided_at)))
        """,
    ),
    db_rules.drop("decision_is_final"),

    // A rejected filing isn't held, but may have to be once it's reopened. So it notes how often
    // its surveyor had been cut off, or null if it was held or that isn't known. An older build
    // wouldn't count cut-offs, so it mustn't start.
    db.step(
      "count_cut_offs",
      """
        alter table surveyor add cut_offs bigint not null default 0;
        alter table filing add clear_of_cut_offs bigint
        """,
    ).block_rollback(),

    // Every cut-off has added to `sign_outs` and deleted the surveyor's sessions, though so has a
    // change of their own password. So no cut-off has come since these filings were made.
    db.step(
      "clear_earlier_rejections",
      """
        alter table filing disable trigger user;
        update filing set clear_of_cut_offs = 0
        from st_member member
        where status = 'rejected' and member.id = surveyor_id and not member.disabled
          and (member.sign_outs = 0
            or exists (select 1 from st_session where who = member.id and born < filed_at));
        alter table filing enable trigger user
        """,
    ),

    // One change can hold or supersede a thousand filings, and each update has the table's rules
    // and checks read every column that they name. So a filing's long columns have a table of their
    // own. An older build would look for them in `filing`, so it mustn't start.
    db.step(
      "create_plat",
      """
        create table plat (
          filing_id bigint primary key references filing on delete cascade,
          lots jsonb not null,
          owner_from bigint[]);
        insert into plat select id, lots, owner_from from filing
        """,
    ).block_rollback(),
    db_rules.on_update("plat_is_final", "plat", "false"),
    db_rules.always(
      "filing_has_its_plat",
      "filing",
      """
        exists (select 1 from plat where plat.filing_id = filing.id and case
          when filing.parent_id is null then plat.owner_from <@ filing.parent_ids
          else plat.owner_from is null end)
        """,
    ),
    db_rules.always(
      "approval_makes_its_lots_2",
      "filing",
      """
        case when status = 'approved' then (
            select jsonb_agg(lot.boundary order by lot.lot_number)
                = (select plat.lots from plat where plat.filing_id = filing.id)
              and min(lot.lot_number) = 1 and max(lot.lot_number) = count(*)
              and (filing.parent_id is not null or array_agg(lot.parent_id order by lot.lot_number)
                = (select plat.owner_from from plat where plat.filing_id = filing.id))
            from parcel lot where lot.made_by = filing.id)
          and parent_ids = array(
            select distinct unnest(lot.parent_ids) from parcel lot where lot.made_by = filing.id order by 1)
        else not exists (select 1 from parcel lot where lot.made_by = filing.id) end
        """,
    ),
    db_rules.on_update(
      "replat_transfer_has_a_deed_2",
      "filing",
      """
        new.status <> 'approved' or new.parent_id is not null or new.deed is not null or not exists (
          select 1 from parcel lot join parcel parent on parent.id = any(lot.parent_ids)
          where lot.made_by = new.id and parent.retired_by = new.id and parent.owner_key <> lot.owner_key)
        """,
    ),
    db_rules.drop("approval_makes_its_lots"),
    db_rules.drop("replat_transfer_has_a_deed"),

    // `cluster` rewrites the table without the old values. Otherwise each row's next update would
    // have to delete them.
    db.step(
      "drop_filing_lots",
      """
        alter table filing
          drop constraint one_parent_or_several,
          drop lots,
          drop owner_from,
          add constraint one_parent_or_several check (case
            when parent_id is null then cardinality(parent_ids) > 1
            else parent_ids = array[parent_id] end);
        cluster filing using filing_pkey
        """,
    ),

    // The one rule for who is the same owner. It begins as add_owner_key did, so names that were
    // the same stay so. Then it gives their capitals to letters that ICU leaves alone: ϴ, and those
    // of Unicode 16 and 17. Last, ẞ becomes SS, and I loses its dot, which may follow accents below
    // it.
    db.step(
      "create_key_of_owner",
      """
        create function key_of_owner(owner text) returns text language plpgsql immutable strict as $$
        declare
          key text := normalize(upper(normalize(owner) collate "und-x-icu"));
        begin
          if octet_length(key) = length(key) then return key; end if;

          key := translate(key, U&'\\03F4\\019B\\0264\\1C8A\\A7CD\\A7CF\\A7D3\\A7D5\\A7DB',
            U&'\\0398\\A7DC\\A7CB\\1C89\\A7CC\\A7CE\\A7D2\\A7D4\\A7DA');
          for n in 0..21 loop key := replace(key, chr(x'10D70'::int + n), chr(x'10D50'::int + n)); end loop;
          for n in 0..24 loop key := replace(key, chr(x'16EBB'::int + n), chr(x'16EA0'::int + n)); end loop;

          key := regexp_replace(key, U&'([İỊĮḬ][\\0316-\\033C]*)\\0307+', '\\1', 'g');
          return normalize(replace(replace(key, 'İ', 'I'), 'ẞ', 'SS'));
        end $$
        """,
    ),

    // This rewrites the table. An older build would search by other keys, so it mustn't start.
    db_rules.drop("replat_transfer_has_a_deed_2"),
    db.step(
      "rekey_owners",
      """
        alter table parcel drop owner_key;
        alter table parcel add owner_key text collate "C" not null
          generated always as (key_of_owner(owner)) stored;
        create index parcel_by_owner_key on parcel (owner_key, id)
        """,
    ).block_rollback(),

    // With just the same words as before, this would meet a stale plan, and log an error.
    db_rules.on_update(
      "replat_transfer_has_a_deed_3",
      "filing",
      """
        new.status <> 'approved' or new.parent_id is not null or new.deed is not null or not exists (
          select 1 from parcel lot join parcel parent on parent.id = any(lot.parent_ids)
          where lot.made_by = new.id and parent.retired_by = new.id and lot.owner_key <> parent.owner_key)
        """,
    ),
  ]
}
