// The database, and the accounts that are kept in it.
//
// - database/tables.sql has today's tables, with their constraints and indexes.
// - database/rules.stet has today's other rules, and says who is the same owner.
// - database/migrations.stet has the steps that build all that, in the order that they shipped.
import server/db
import server/members_sql
import ./database/migrations

pub const accounts = members_sql.Accounts {}

pub type Migrations {}
pub Migrations is db.Schema { steps = migrations.all }
