// The rules that the database checks today, before each commit, whichever program writes to it.
// tables.sql has its plain constraints.
//
// Each of these is a step of migrations.stet that has shipped, so it can't be edited. To change a
// rule, move it there, and then drop it and add one under a new name.
import server/db
import server/db_rules

// ## Parcels

pub const retired_parcel_is_final =
  db_rules.on_update("retired_parcel_is_final", "parcel", "old.status = 'active'")

pub const lot_keeps_its_boundary = db_rules.on_update(
  "lot_keeps_its_boundary",
  "parcel",
  "old.parent_id is null or new.boundary = old.boundary",
)

// ## Filings

// Only a replat's has `owner_from`, and that names only its parents.
pub const filing_has_its_plat = db_rules.always(
  "filing_has_its_plat",
  "filing",
  """
    exists (select 1 from plat where plat.filing_id = filing.id and case
      when filing.parent_id is null then plat.owner_from <@ filing.parent_ids
      else plat.owner_from is null end)
    """,
)

pub const plat_is_final = db_rules.on_update("plat_is_final", "plat", "false")

pub const held_is_not_approved = db_rules.on_update(
  "held_is_not_approved",
  "filing",
  "not old.is_held or new.status <> 'approved'",
)

// ## Approvals

// A parcel is retired by only one filing, so it can't be the parent of two that are approved.
pub const approval_retires_its_parents = db_rules.always(
  "approval_retires_its_parents",
  "filing",
  """
    array(select parent.id from parcel parent where parent.retired_by = filing.id order by 1)
      = case when status = 'approved' then parent_ids else array[]::bigint[] end
    """,
)

// An approval is proved right for the lots that were filed. This ties the saved rows to those.
pub const approval_makes_its_lots_2 = db_rules.always(
  "approval_makes_its_lots_2",
  "filing",
  """
    case when status = 'approved' then (
        select jsonb_agg(lot.boundary order by lot.lot_number)
            = (select plat.lots from plat where plat.filing_id = filing.id)
          and min(lot.lot_number) = 1 and max(lot.lot_number) = count(*)
          and (filing.parent_id is not null or array_agg(lot.parent_id order by lot.lot_number)
            = (select plat.owner_from from plat where plat.filing_id = filing.id))
        from parcel lot where lot.made_by = filing.id)
      and parent_ids = array(
        select distinct unnest(lot.parent_ids) from parcel lot where lot.made_by = filing.id order by 1)
    else not exists (select 1 from parcel lot where lot.made_by = filing.id) end
    """,
)

pub const replat_transfer_has_a_deed_3 = db_rules.on_update(
  "replat_transfer_has_a_deed_3",
  "filing",
  """
    new.status <> 'approved' or new.parent_id is not null or new.deed is not null or not exists (
      select 1 from parcel lot join parcel parent on parent.id = any(lot.parent_ids)
      where lot.made_by = new.id and parent.retired_by = new.id and lot.owner_key <> parent.owner_key)
    """,
)

// ## Rejections

// A rejection that's taken back moves from its filing to `reopening`, where it's kept for good.
pub const decision_is_final_unless_reopened = db_rules.on_update(
  "decision_is_final_unless_reopened",
  "filing",
  """
    old.status = 'pending' or (old.status = 'rejected' and new.status = 'pending' and exists (
      select 1 from reopening kept
      where kept.filing_id = old.id
        and (kept.reason, kept.decided_by, kept.decided_at) = (old.reason, old.decided_by, old.decided_at)))
    """,
)

pub const reopening_is_final = db_rules.on_update("reopening_is_final", "reopening", "false")

pub const reopening_is_kept = db_rules.on_delete("reopening_is_kept", "reopening", "false")

// ## Owners

// Two names are one owner if this function gives them the same key. It puts a name in capitals, and
// then does that for letters that ICU leaves alone: ϴ, and those of Unicode 16 and 17. Last, ẞ
// becomes SS, and I loses its dot, which may follow accents below it.
pub const create_key_of_owner = db.step(
  "create_key_of_owner",
  """
    create function key_of_owner(owner text) returns text language plpgsql immutable strict as $$
    declare
      key text := normalize(upper(normalize(owner) collate "und-x-icu"));
    begin
      if octet_length(key) = length(key) then return key; end if;

      key := translate(key, U&'\\03F4\\019B\\0264\\1C8A\\A7CD\\A7CF\\A7D3\\A7D5\\A7DB',
        U&'\\0398\\A7DC\\A7CB\\1C89\\A7CC\\A7CE\\A7D2\\A7D4\\A7DA');
      for n in 0..21 loop key := replace(key, chr(x'10D70'::int + n), chr(x'10D50'::int + n)); end loop;
      for n in 0..24 loop key := replace(key, chr(x'16EBB'::int + n), chr(x'16EA0'::int + n)); end loop;

      key := regexp_replace(key, U&'([İỊĮḬ][\\0316-\\033C]*)\\0307+', '\\1', 'g');
      return normalize(replace(replace(key, 'İ', 'I'), 'ẞ', 'SS'));
    end $$
    """,
)
