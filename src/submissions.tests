import keys { FakeKeys }
import server/scenarios { Reply, TestClient, anonymous }
import ./geometry { Line, Point }
import ./testing/notation { points }
import ./testing/office {
  a, ann_and_bo, b, count, halves, open_office, try_file, with_server, with_squares,
}
import ./testing/replies { items_at, refusal_of }

with scenarios
with Keys, KeyChecks = FakeKeys.with_keys([("DATABASE_URL", "".bytes)])

test "a sound filing waits for a clerk, and changes no parcel" {
  with_server(() => {
    (_, sam, parent) = open_office()
    filed = try_file(sam, parent, halves)
    expect filed.status() == 201 and filed.text_at("status") == "pending"
    expect filed.int_at("defects.size") == 0
    expect sam.get("/parcels/{parent}").text_at("status") == "active"
  })
}

test "a surveyor is told a filing's defects at once" {
  with_server(() => {
    (_, sam, parent) = open_office()
    filed = try_file(sam, parent, ["0,0 28/3,0 28/3,100 0,100", "9.34,0 100,0 100,100 9.34,100"])
    expect filed.status() == 201 and filed.int_at("defects.size") == 3
    expect filed.text_at("defects.0.kind") == "gap"
    expect filed.json_at("defects.0.boundary")
      == json.encode(points("28/3,0 9.34,0 9.34,100 28/3,100"))
    expect filed.text_at("defects.1.kind") == "sliver"
      and filed.text_at("defects.1.area") == "2800/3"
    expect filed.text_at("defects.2.lots_area") == "29998/3"
  })
}

test "a filing needs a surveyor, a parent and polygons" {
  with_server(() => {
    (cleo, sam, parent) = open_office()
    expect try_file(cleo, parent, halves).status() == 403
    expect try_file(anonymous(), parent, halves).status() == 401
    expect try_file(sam, parent + 1, halves).status() == 404
    expect try_file(sam, parent, []).status() == 400
    expect try_file(sam, parent, [halves[0], "0,0 1,1"]).text_at("field") == "lots[1]"
  })
}

test "a tablet that retries doesn't file twice" {
  with_server(() => {
    (_, sam, parent) = open_office()
    tablet = sam.with_header("idempotency-key", "k")
    _ = simulate(only: [:lost_reply], () => try_file(tablet, parent, halves))
    expect try_file(tablet, parent, halves).status() == 201
    expect count("select id from filing") == 1
  })
}

test "the point where a report says that a cut meets the parent's side can be filed" {
  with_server(() => {
    (cleo, una, _) = open_office()
    (d, e, f) = ("3105002.43,13840006.06", "3110205.57,13840901.33", "3107003.78,13845009.37")
    g = "3107606.18,13840000"
    m = "6889383200848432767/2216980339150,122735976604985841911/8867921356600"
    (parent, exact) = (office.new_parcel(cleo, "{d} {e} {f}"), json.encode(notation.point(m)))

    spilling = try_file(una, parent, ["{d} {g} {f}", "{g} {e} {f}"])
    expect spilling.int_at("defects.size") == 3
      and spilling.text_at("defects.2.kind") == "areas_differ"
    for at in 0..2 {
      expect spilling.text_at("defects.{at}.kind") == "outside_parent"
      expect spilling.json_at("defects.{at}.boundary").contains(exact)
    }

    filed = try_file(una, parent, ["{d} {m} {f}", "{m} {e} {f}"])
    expect filed.status() == 201 and filed.int_at("defects.size") == 0
    approved = office.try_approve(cleo, filed.int_at("id"))
    for at in 0..2 {
      expect una.get("/parcels/{approved.int_at("lot_ids.{at}")}")
        .json_at("boundary")
        .contains(exact)
    }
  })
}

// Each route that takes a coordinate, with this one as an x. The last is a search.
fn replies_to(x: Str, clerk: TestClient, surveyor: TestClient, parent: Int) -> List<Reply> {
  boundary = `[{"x":"0","y":"0"},{"x":"` + x + `","y":"0"},{"x":"0","y":"Y"}]`
  (north, south) = (boundary.replace("Y", "2"), boundary.replace("Y", "-2"))
  [
    clerk.put("/parcels/{parent}/boundary", `{"boundary":` + north + "}"),
    clerk.post("/parcels", `{"owner":"Ann Lee","boundary":` + south + "}"),
    surveyor.post("/filings", "\{\"parent_id\":{parent},\"lots\":[{north}]\}"),
    clerk.get("/parcels?x={x}&y=0"),
  ]
}

test "every route takes 40 digits a number, and no more" {
  with_server(() => {
    (cleo, sam, parent) = open_office()
    n = "1" + "0".repeat(39)
    for x in ["{n}0/{n}", "{n}/{n}0", "{n}0", "{n}.0"] {
      expect replies_to(x, cleo, sam, parent).map(reply => reply.status()) == [400, 400, 400, 400]
    }

    replies = replies_to("{n}/{n}", cleo, sam, parent)
    expect replies.map(reply => reply.status()) == [200, 201, 201, 200]
    expect replies[0].text_at("area") == "1" and replies[1].text_at("area") == "1"
    expect sam.get("/filings/{replies[2].int_at("id")}").text_at("lots.0.1.x") == "1"
    expect replies[3].int_at("items.size") == 2
  })
}

// A boundary that visits points on a parabola in an order that makes nearly all its sides cross.
const order: List<Int> = List.filled_by(301, i => 150 * i % 301)
const scrambled: Text = order.map(k => "{k},{1000 + k * k}").join(" ")

// How many of its sides pass through the point, partway along.
fn sides_through(at: Point) -> Int {
  var sides = 0
  for i, k in order {
    next = order[(i + 1) % order.size]
    (from, to) = (on_parabola(min(k, next)), on_parabola(max(k, next)))
    if from.is_before(at) and at.is_before(to) and Line.through(from, to).side_of(at) is :on {
      sides += 1
    }
  }

  sides
}

fn on_parabola(k: Int) -> Point { notation.point("{k},{1000 + k * k}") }

test "a filing that's too tangled to keep still says which lot is scrambled" {
  set_time_limit(120s)
  with_server(() => {
    (cleo, sam, _) = open_office()
    parent = office.new_parcel(cleo, "0,1000 100000,1000 100000,101000 0,101000")
    refused = try_file(sam, parent, ["500,1000 600,1000 600,1100 500,1100", scrambled])
    expect refusal_of(refused) == "422 too_tangled"
    expect refused.int_at("defects.size") > 0
    for defect in items_at(refused, "defects") {
      expect defect.text_at("kind") == "self_crossing"
      expect defect.int_at("lot") == 2
      at = json.decode<Point>(defect.json_at("at"))
      expect sides_through(at) >= 2
    }

    pile = List.filled_by(3333, n => "10,1000 59,{1000 + n} 59,{10999 - n}")
    piled = try_file(sam, parent, pile.map(lot => lot[..]))
    expect refusal_of(piled) == "422 too_tangled"
    expect piled.json_at("defects") == "[]"
    expect cleo.get("/filings").int_at("items.size") == 0
  })
}

test "a retired parent is refused before a replat's tangle, but after an ordinary filing's" {
  set_time_limit(120s)
  with_squares(ann_and_bo, (cleo, sam) => {
    _ = office.subdivide(cleo, sam, a, halves)
    expect refusal_of(try_file(sam, a, halves)) == "409 retired"
    expect refusal_of(try_file(sam, a, [scrambled])) == "422 too_tangled"
    expect refusal_of(office.try_replat(sam, [a, b], [scrambled], [b])) == "409 retired"

    for refused in [office.try_register(cleo, scrambled), office.try_correct(cleo, b, scrambled)] {
      expect refusal_of(refused) == "422 too_tangled" and not refused.contains("defects")
    }

    expect sam.get("/parcels/{b}").text_at("area") == "10000"
  })
}
