import ./geometry { Polygon }
import ./testing/notation { points, polygon }

fn polygons(texts: [Str]) -> List<Polygon> { texts.map(text => polygon(text)) }

fn shares_of(parents: [Polygon], lots: [Polygon]) -> List<Share> {
  laid = overlay.of(parents + lots)
  of(laid.regions, laid.points, parents.size).sorted_by(share => (share.lot, share.parent))
}

const squares: [Str] = ["0,0 6,0 6,6 0,6", "6,0 12,0 12,6 6,6"]
const slanted: [Str] = ["0,0 5,0 8,6 0,6", "5,0 12,0 12,6 8,6"]

test "a line that's moved cuts the land into what stays and what changes sides" {
  (parents, lots) = (polygons(squares), polygons(slanted))
  found = shares_of(parents, lots)
  expect found == [
    Share { lot: 0, parent: 0, boundary: polygon("0,0 5,0 6,2 6,6 0,6") },
    Share { lot: 0, parent: 1, boundary: polygon("6,2 8,6 6,6") },
    Share { lot: 1, parent: 0, boundary: polygon("5,0 6,0 6,2") },
    Share { lot: 1, parent: 1, boundary: polygon("6,0 12,0 12,6 8,6 6,2") },
  ]

  expect fit(found, parents, lots)
}

test "shares don't fit if one is missing, repeated or put down to another lot or parent" {
  (parents, lots, at) = (polygons(squares), polygons(slanted), each(0..4))
  var wrong = shares_of(parents, lots)
  match each(0..5) {
    0 => _ = wrong.remove(at)
    1 => wrong.push(wrong[at])
    2 => wrong[at].lot = 1 - wrong[at].lot
    3 => wrong[at].parent = 1 - wrong[at].parent
    else => wrong.push(Share { lot: 2, parent: 2, boundary: wrong[at].boundary })
  }

  expect not fit(wrong, parents, lots)
}

fn zigzag(y: Int) -> Text { List.filled_by(600, x => "{x},{y + x % 2}").join(" ") }

test "a share can have more corners than a parcel may" {
  parents = polygons(["{zigzag(10)} 599,0 0,0", "{zigzag(10)} 599,30 0,30"])
  lots = polygons(["{zigzag(20)} 599,0 0,0", "{zigzag(20)} 599,30 0,30"])
  found = shares_of(parents, lots)
  expect found.map(share => share.boundary.size) == [602, 1200, 602] and fit(found, parents, lots)
}
