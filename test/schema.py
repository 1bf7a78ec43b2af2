#!/usr/bin/env python3
# Readers take today's tables from src/database/tables.sql, and today's rules from rules.stet beside
# it. This checks both against a database that the server has migrated.
import re
from pathlib import Path

from office import Office, psql

SOURCE = Path(__file__).resolve().parent.parent / "src" / "database"

# Every column, constraint and index in the current schema, apart from the server library's.
DEFINITIONS = """
    with ours as (
      select oid, relname from pg_class
      where relnamespace = current_schema::regnamespace and relkind = 'r' and relname !~ '^(st_|acted_once)')
    select concat_ws(' ', table_name, column_name, udt_name, collation_name, is_nullable, column_default,
      generation_expression)
    from information_schema.columns join ours on relname = table_name where table_schema = current_schema
    union all
    select concat_ws(' ', relname, conname, replace(pg_get_constraintdef(pg_constraint.oid), chr(10), ' '))
    from pg_constraint join ours on ours.oid = conrelid where contype in ('c', 'f', 'p', 'u', 'x')
    union all
    select pg_get_indexdef(indexrelid, 0, true) from pg_index join ours on ours.oid = indrelid
"""

# The library makes triggers for each rule, and names them after it.
RULES = "select substring(tgname from '^st_rule_(.*)_[0-9]+$') from pg_trigger where tgname ~ '^st_rule_'"


def assert_same(written, migrated):
    assert migrated and written == migrated, {"only written": written - migrated, "only migrated": migrated - written}


with Office():
    tables = (SOURCE / "tables.sql").read_text(encoding="utf-8")
    in_copy = "set search_path = written, public;"
    psql(f"create schema written; {in_copy} {tables}")
    assert_same(set(psql(in_copy + DEFINITIONS).splitlines()), set(psql(DEFINITIONS).splitlines()))

    rules = (SOURCE / "rules.stet").read_text(encoding="utf-8")
    assert_same(set(re.findall(r'db_rules\.\w+\(\s*"(\w+)"', rules)), set(psql(RULES).split()))
