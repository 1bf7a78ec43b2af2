import big { Integer }
import keys { FakeKeys }
import server/scenarios { TestClient }
import ./testing/notation { number }
import ./testing/office { matching, new_clerk, new_parcel, open_office, subdivide, with_server }
import ./testing/replies { fields_at, ids_in }

with scenarios
with Keys, KeyChecks = FakeKeys.with_keys([("DATABASE_URL", "".bytes)])

// Ann Lee's parcel 1 is divided along its diagonal into 2 and 3, of 5000 square feet each. To the
// east, Bo Chan's 4 is a hair smaller than those, and Cy Leeds's 5 is a hair larger.
fn with_parcels(scene: fn(TestClient, TestClient)) {
  with_server(() => {
    (cleo, sam, parent) = open_office()
    expect subdivide(cleo, sam, parent, ["0,0 100,0 100,100", "0,0 100,100 0,100"]) == [2, 3]
    _ = new_parcel(cleo, "100,0 200,0 100,99.99999999999999999", owner: "Bo Chan")
    _ = new_parcel(cleo, "200,0 300,0 200,100.00000000000000001", owner: "Cy Leeds")
    scene(cleo, sam)
  })
}

test "a clerk searches by owner and status" {
  with_parcels((cleo, sam) => {
    expect ids_in(cleo.get("/parcels")) == [1, 2, 3, 4, 5] and sam.get("/parcels").status() == 403
    expect matching(cleo, `owner = "Bo Chan"`) == [4]
    expect matching(cleo, `owner contains "lee" and status = "active"`) == [2, 3, 5]
    expect matching(cleo, `status = "retired"`) == [1] and matching(cleo, "parent_id = 1") == [2, 3]
    expect matching(cleo, `owner in ("bo chan", "CY LEEDS", "") and not "cy leeds" = owner`) == [4]
    expect cleo.get("/parcels?filter=owner='%00'").status() == 400
    expect cleo.get("/parcels?filter=color").status() == 400
    expect cleo.get("/parcels?sort=boundary").status() == 400
  })
}

test "owners are sorted as they're compared, from page to page" {
  office.with_squares(["bo diaz", "Cy Ng", "ALİ DEMİR", "Ann Lee", "Ali Demir"], (cleo, _) => {
    path = "/parcels?sort=owner,id&limit=2"
    first = cleo.get(path)
    second = cleo.get("{path}&after={first.text_at("next")}")
    third = cleo.get("{path}&after={second.text_at("next")}")
    expect [first, second, third].map(page => fields_at(page, "items", "owner"))
      == [["ALİ DEMİR", "Ali Demir"], ["Ann Lee", "bo diaz"], ["Cy Ng"]]
  })
}

test "a search by area doesn't round" {
  with_parcels((cleo, _) => {
    expect matching(cleo, "area = 5000") == [2, 3] and matching(cleo, "area < 5000") == [4]
    expect matching(cleo, "area > 5000 and area < 5000.5") == [5]
    expect ids_in(cleo.get("/parcels?sort=-area,id")) == [1, 5, 2, 3, 4]

    first = cleo.get("/parcels?sort=area&limit=2")
    expect first.text_at("items.0.area") == "9999999999999999999/2000000000000000"
    expect ids_in(cleo.get("/parcels?sort=area&after={first.text_at("next")}")) == [3, 5, 1]
  })
}

test "a search by location goes by exact boundaries, or by extent" {
  with_parcels((cleo, _) => {
    expect ids_in(cleo.get("/parcels?x=100/3&y=33.33333333333333333")) == [1, 2]
    expect ids_in(cleo.get("/parcels?x=100/3&y=100/3")) == [1, 2, 3]
    expect ids_in(cleo.get("/parcels?x=100&y=100&filter=status%3D'active'")) == [2, 3]
    expect ids_in(cleo.get("/parcels?x=190&y=90")).is_empty()
    expect cleo.get("/parcels?x=1").status() == 400
      and cleo.get("/parcels?x=1&y=1/0").status() == 400
    expect matching(cleo, "east > 150 and west < 250 and north > 100") == [5]
  })
}

test "a number with more than 12 places doesn't get a wrong answer" {
  with_server(() => {
    cleo = new_clerk("cleo")
    _ = new_parcel(cleo, "0,0 10/3,0 10/3,1 0,1")
    filter = "area < 3.33333333333334"
    expect cleo.get("/parcels?filter={filter.percent_encode()}").status() == 400
  })
}

type Places = Int where 1 <= it <= 19

// Rounds a positive number down, and then adds `nudge` to its last place.
fn decimal_near(n: Fraction, places: Places, nudge: Int) -> Text {
  scaled = n.numerator.mul(Integer.from_int(10).pow(places)).div_rem_floor(n.denominator)
  digits = "{(scaled else panic("it's positive")).quotient.add_int(nudge)}"
  "{digits[..digits.size - places]}.{digits[digits.size - places..]}"
}

test "a search by a number of any length is exactly right, or else refused for its length" {
  size = each("10/3", "3.1234567890123456", "3.5")
  with_server(() => {
    cleo = new_clerk("cleo")
    _ = new_parcel(cleo, "0,0 {size},0 {size},1 0,1")
    for places in [1, 11, 12, 13, 14, 16, 19] {
      for nudge in -1..=1 {
        near = decimal_near(number(size), places, nudge)
        order = number(size).compare(number(near))
        is_too_long = near.trim_chars("0").size > "3.".size + 12
        for (filter, is_true) in [
          ("area = {near}", order == 0),
          ("{near} > area", order < 0),
          ("id = 1 and not (east <= {near})", order > 0),
          ("id = 2 or east in (1, {near})", order == 0),
        ] {
          reply = cleo.get("/parcels?filter={filter.percent_encode()}")
          if is_too_long and reply.status() == 400 { continue }
          expect reply.int_at("items.size") == Int(is_true)
        }
      }
    }
  })
}
