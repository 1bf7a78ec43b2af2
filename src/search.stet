// Clerks search parcels by owner, area, status and location, and by where their land came from.
import error
import filters
import sql { Row }
import server/db { Page, Tx }
import server/db_query
import server/http
import server/owned
import server/verbs { Verbs }
import ./access { Clerk, Parcels }
import ./boundaries
import ./fraction { Fraction }
import ./geometry { Point, Polygon }
import ./limits
import ./parcels { Parcel }
import ./shape

pub fn add_routes(edit router: http.Router<Text>) {
  router.with(limits.for_geometry, group => group.query("GET /parcels", search))
}

// As in ?filter=owner contains "lee" and area >= 5000&sort=-area&x=100/3&y=20.
data Search is http.Query {
  filter: Text = "",
  sort: Text = "",
  x: Fraction? = none,
  y: Fraction? = none,
  from: Int? = none,
}

fn Search.point(self) -> Point? {
  match (@x, @y) {
    (some(x), some(y)) => Point { x, y }
    (none, none) => none
    else => fail error.bad_request("Give both x and y, or neither.")
  }
}

fn search(clerk: Clerk, edit tx: Tx, wanted: Search, paging: owned.Wanted<100>) -> Page<Parcel> {
  filter = if wanted.filter.is_blank() {
    filters.everything()
  } else {
    filters.parse(wanted.filter)
  }

  values = values_in(filter)
  if values.any(value => is_too_fine(value)) {
    fail error.bad_request(
      "A number in a filter may have up to {shape.exact_places} decimal places."
    )
  }

  var rows = access.all_parcels(clerk)
  if wanted.point() is some(point) {
    rows = rows.where("id = any({ids_at(edit tx, clerk, point)})")
  }

  // The filing that retired a parcel made all the lots that come from it, and that has an index.
  if wanted.from is some(id) {
    rows = rows.where("""
      {id} = any(parent_ids)
        and made_by = (select retired_by from {access.all_parcels(clerk)} where id = {id})
      """)
  }

  (sort, keys) = (filters.parse_sort(wanted.sort), owner_keys(edit tx, values))
  query = db_query.build("parcels", filter, sort, _ => searchable(rows, keys))
  page = query.page_in<Match>(edit tx, paging.page())
  Page { items: in_full(edit tx, clerk, page.items.map(item => item.id)), next: page.next }
}

// A query can't give a list, such as `parent_ids`. So it finds just the ids.
data Match is Row { id: Int }

fn in_full(edit tx: Tx, clerk: Clerk, ids: [Int]) -> List<Parcel> {
  tx.all<Parcel>("""
    select {parcels.columns} from {access.all_parcels(clerk)}
    where id = any({ids}) order by array_position({ids}::bigint[], id)
    """)
}

fn values_in(filter: filters.Filter) -> List<filters.Value> {
  match filter {
    :all_of(parts) | :any_of(parts) | :none_of(parts) => parts.flat_map(part => values_in(part))
    :exists(_, part) => values_in(part)
    :compare(left, _, right) =>
      [left, right].filter_map(side => if side is :value(value) { some(copy value) } else { none })
    :one_of(_, values) => values
    :is_null(_) => []
  }
}

// Whether it's a number that a search key could be on the wrong side of.
fn is_too_fine(value: filters.Value) -> Bool {
  value is :decimal(number) and number.size().1 > shape.exact_places
}

fn searchable(rows: sql.Rows<Parcels>, keys: Map<Text, Text>) -> db_query.Table {
  db_query.table(
    rows,
    fields: [
      db_query.column("id", :int),
      db_query.column("parent_id", :int),
      db_query.column("lot_number", :int),
      db_query.column<Parcels>("owner", :text)
        .compared_by(db_query.column("owner_key", :text), as_owner_key(_, keys)),
      db_query.column("status", :text),
      db_query.column<Parcels>("area", :text)
        .compared_by(db_query.column("area_key", :decimal), as_given),
      db_query.column("west", :decimal),
      db_query.column("south", :decimal),
      db_query.column("east", :decimal),
      db_query.column("north", :decimal),
    ],
    rule: filters.everything(),
  )
}

// The key that each text would have as an owner's name. The database works these out, as it does
// the stored keys, since it may know another version of Unicode than the server does.
fn owner_keys(edit tx: Tx, values: [filters.Value]) -> Map<Text, Text> {
  names = values.filter_map(value => if value is :text(name) { some(copy name) } else { none })
  if names.is_empty() { return Map() }

  found = tx.all<Keyed>("""
    select name, key_of_owner(name) as owner_key from unnest({names}::text[]) name
    """)
  Map.of(found, keyed => (copy keyed.name, copy keyed.owner_key))
}

data Keyed is Row { name: Text, owner_key: Text }

fn as_owner_key(value: filters.Value, keys: Map<Text, Text>) -> filters.Value {
  :text(name) = value else return value
  :text(keys[name])
}

fn as_given(value: filters.Value) -> filters.Value { value }

// The index finds the parcels whose extent has the point, and their exact boundaries decide.
fn ids_at(edit tx: Tx, clerk: Clerk, point: Point) -> List<Int> {
  (x, y) = (shape.search_key(point.x), shape.search_key(point.y))
  nearby: boundaries.Wanted = "extent && box(point({x}::numeric, {y}::numeric))"
  var ids = List<Int>()
  boundaries.each_batch(edit tx, access.all_parcels(clerk), nearby, batch => {
    for parcel in batch {
      if geometry.contains(parcel.boundary.value, point) { ids.push(parcel.id) }
    }
  })

  ids
}
