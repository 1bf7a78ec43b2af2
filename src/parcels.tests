import keys { FakeKeys }
import tasks
import server/scenarios { anonymous }
import ./testing/notation { points }
import ./testing/office {
  count, halves, new_clerk, new_parcel, new_surveyor, open_office, square, subdivide, try_correct,
  try_register, with_server,
}

with scenarios
with Keys, KeyChecks = FakeKeys.with_keys([("DATABASE_URL", "".bytes)])

test "a clerk registers a parcel, and a surveyor reads it back exactly" {
  with_server(() => {
    cleo = new_clerk("cleo")
    sam = new_surveyor(cleo, "sam")
    id = new_parcel(cleo, "0,0 100/3,0 0,10.5")

    parcel = sam.get("/parcels/{id}")
    expect parcel.text_at("area") == "175" and parcel.text_at("status") == "active"
    expect parcel.json_at("boundary") == json.encode(points("0,0 100/3,0 0,21/2"))
    expect sam.get("/parcels/99").status() == 404
    expect anonymous().get("/parcels/{id}").status() == 401
    expect try_register(sam, "0,0 -1,0 0,-1").status() == 403
  })
}

test "a boundary has to be a polygon that doesn't cross itself" {
  with_server(() => {
    cleo = new_clerk("cleo")
    expect try_register(cleo, "0,0 1,1").status() == 400
    most = List.filled_by(1000, x => "{x},{x * x}").join(" ")
    expect try_register(cleo, "{most} 0,1").status() == 400
    expect try_register(cleo, most).status() == 201
    expect try_register(cleo, square, owner: " ").status() == 400
    crossed = try_register(cleo, "0,0 1,1 1,0 0,2")
    expect crossed.status() == 422 and crossed.json_at("at") == json.encode(points("2/3,2/3"))
  })
}

test "an owner has up to 200 characters" {
  with_server(() => {
    cleo = new_clerk("cleo")
    expect [201, 200].map(size => try_register(cleo, square, "é".repeat(size)).status())
      == [400, 201]
  })
}

test "a parcel may border another, but not take in any of its land" {
  with_server(() => {
    cleo = new_clerk("cleo")
    _ = new_parcel(cleo, "0,0 100,0 0,100")
    id = new_parcel(cleo, "100,0 100,100 0,100")
    for boundary in [
      "90,90 95,90 95,95",
      "99.99999999999999999,0 200,0 200,100 99.99999999999999999,100",
    ] {
      expect try_register(cleo, boundary).status() == 409
    }

    expect try_register(cleo, "90,90 95,90 95,95").json_at("parcels") == "[{id}]"
    expect try_register(cleo, "-1,-1 101,-1 101,101 -1,101").status() == 409
    expect try_register(cleo, "100,0 200,0 200,100 100,100").status() == 201
  })
}

test "a road is checked against every parcel in its extent, however many there are" {
  set_time_limit(120s)
  with_server(() => {
    cleo = new_clerk("cleo")
    for x in 0..101 { _ = new_parcel(cleo, "{x},1 {x + 1},1 {x},2") }

    expect try_register(cleo, "0,0 102,0 102,2 100,3/2 101.5,1/2").json_at("parcels") == "[101]"
    expect try_register(cleo, "0,0 102,0 102,2 101.5,1/2").status() == 201
  })
}

test "when two clerks register the same land at once, only one succeeds" {
  with_server(() => {
    clerks = [new_clerk("cleo"), new_clerk("carl")]
    expect tasks.map_index(2, i => try_register(clerks[i], square).status()).sorted() == [201, 409]
  })
}

test "a clerk corrects a boundary, but not onto a neighbor's land, and the old one is kept" {
  with_server(() => {
    (cleo, sam, id) = open_office()
    _ = new_parcel(cleo, "100,0 200,0 200,100 100,100")
    taller = "0,0 100,0 100,150 0,150"
    expect try_correct(sam, id, taller).status() == 403
    expect try_correct(cleo, id, "0,0 101,0 101,100 0,100").text_at("code") == "land_taken"
    expect try_correct(cleo, id, "0,0 100,100 100,0 0,100").status() == 422

    expect try_correct(cleo, id, taller).text_at("area") == "15000"
    expect sam.get("/parcels/{id}").json_at("boundary") == json.encode(points(taller))
    expect try_register(cleo, "0,120 10,120 0,130").status() == 409
    expect count("select id from correction where former_boundary -> 2 ->> 'y' = '100'") == 1
  })
}

test "once a parcel is divided, neither it nor its lots can be corrected or registered again" {
  with_server(() => {
    (cleo, sam, parent) = open_office()
    lots = subdivide(cleo, sam, parent, halves)
    expect try_correct(cleo, parent, halves[0]).text_at("code") == "retired"
    expect try_correct(cleo, lots[0], "0,0 49,0 49,100 0,100").text_at("code") == "not_original"
    expect try_register(cleo, halves[0]).text_at("code") == "land_taken"
  })
}
