import keys { FakeKeys }
import random
import server/scenarios { start }
import ./testing/notation { rectangle }
import ./testing/office {
  a, ann_and_bo, b, halves, halves_of_b, new_filing, new_replat, try_approve, try_approve_with,
  wider_a, with_squares,
}
import ./testing/plain_geometry { Spot, is_simple }
import ./testing/random_shapes { random_ring }
import ./testing/replies { items_at, refusal_of }

with scenarios
with Keys, KeyChecks = FakeKeys.with_keys([("DATABASE_URL", "".bytes)])

test "a higher minimum finds slivers in a pending filing, and none in an approved one" {
  with_squares(ann_and_bo, (cleo, sam) => {
    (f, g) = (new_filing(sam, a, halves), new_filing(sam, b, halves_of_b))
    expect try_approve(cleo, f).status() == 200

    start(["MIN_LOT_AREA=9000"])
    expect cleo.get("/filings/{f}/defects").body == `{"defects":[],"transfers":[]}`

    report = cleo.get("/filings/{g}/defects")
    expect report.int_at("defects.size") == 2 and try_approve(cleo, g).status() == 422
    for at in 0..2 {
      expect report.text_at("defects.{at}.kind") == "sliver"
      expect report.text_at("defects.{at}.area") == "5000"
    }
  })
}

test "a higher minimum leaves an approved replat's report as its approval gave it" {
  is_divided_since = each(false, true)
  with_squares(ann_and_bo, (cleo, sam) => {
    id = new_replat(sam, [a, b], wider_a, [a, b])
    lot = try_approve_with(cleo, id, "Book 12, page 40").int_at("lot_ids.0")
    if is_divided_since {
      _ = office.subdivide(cleo, sam, lot, [rectangle(0, 0, 60, 100), rectangle(60, 0, 120, 100)])
    }

    start(["MIN_LOT_AREA=9000"])
    report = cleo.get("/filings/{id}/defects")
    expect report.json_at("transfers")
      == `[{"lot":1,"parent_id":2,"from":"Bo Diaz","to":"Ann Lee","area":"2000"}]`
    expect report.json_at("defects") == "[]"
  })
}

fn text_of(ring: [Spot]) -> Text { ring.map(((x, y)) => "{x},{y}").join(" ") }

// It crosses its mirror image tens of thousands of times, and doesn't cross itself.
fn comb() -> List<Spot> {
  var ring: List<Spot> = [(0, 0)]
  for n in 0..100 { ring.append([(2 * n + 1, 400), (2 * n + 2, 1)]) }

  ring
}

type Seed = u8 where it < 6

test "however tangled a filing is, every route names just the lots that meet themselves" (
  seed: Seed,
) {
  set_time_limit(120s)
  var rng = random.new(seed), rings = List<List<Spot>>()
  for n in 0..60 {
    rings.push(random_ring(edit rng).map(((x, y)) => (x + 10 * n, y - 10)))
  }

  rings.insert(rng.below(rings.size), comb())
  lots = rings.map(ring => text_of(ring))
  office.with_server(() => {
    (cleo, sam, parent) = office.open_office()
    expect office.try_correct(cleo, parent, "-9,0 -8,0 -8,1").status() == 200
    in_full = office.try_file(sam, parent, lots.map(lot => lot[..]))
    (id, all_defects) = (in_full.int_at("id"), items_at(in_full, "defects"))

    // The same lots are too tangled once the parent is the comb's mirror image.
    expect office.try_correct(cleo, parent, text_of(comb().map(((x, y)) => (y, x)))).status() == 200
    for refused in [
      office.try_file(sam, parent, lots.map(lot => lot[..])),
      sam.get("/filings/{id}/defects"),
      office.try_approve(cleo, id),
    ] {
      expect refusal_of(refused) == "422 too_tangled"
      var named = Set<Int>()
      for defect in items_at(refused, "defects") {
        expect all_defects.any(known => known.body == defect.body)
        expect defect.text_at("kind") == "self_crossing"
        named.add(defect.int_at("lot"))
      }

      for at, ring in rings { expect named.has(at + 1) == not is_simple(ring) }
    }

    expect cleo.get("/filings").int_at("items.size") == 1
  })
}
