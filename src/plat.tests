import error
import ./testing/notation { active_parent, areas, covered, gap, number, point, polygon, strip }
import ./tiling { SelfCrossing }

// The parents' ids are 1, 2 and so on.
fn examined(parents: [Str], lots: [Str], owner_from: [Int], owners: [Str] = []) -> Findings {
  numbered = List.filled_by(parents.size, at => {
    active_parent(at + 1, owners.get(at) else "Ann", polygon(parents[at]))
  })

  examine(numbered, Plat { lots: lots.map(lot => polygon(lot)), owner_from }, number("1"))
}

fn wrong_parent(lot: Int, parent_id: Int) -> Defect {
  :wrong_parent(WrongParent { lot, parent_id })
}

const west: Str = "0,0 6,0 6,6 0,6"
const east: Str = "6,0 12,0 12,6 6,6"
const both: Str = "0,0 12,0 12,6 0,6"

test "a lot's parents are those that it shares land with, and not those that it touches" {
  expect examined([west, east], [both], [2]) == Findings { defects: [], parent_ids: [[1, 2]] }
  expect examined([west, east], ["0,0 6,0 6,6", "0,0 6,6 0,6", east], [1, 1, 2])
    == Findings { defects: [], parent_ids: [[1], [1], [2]] }
}

test "parents may be apart, or meet at a point" {
  other = each("7,0 9,0 9,6", "6,6 9,6 9,9", "6,3 9,0 9,6")
  expect examined([west, other], [other, west], [2, 1])
    == Findings { defects: [], parent_ids: [[2], [1]] }
}

test "the line between parents doesn't split a gap or an overlap" {
  expect examined([west, east], ["0,0 12,0 12,2 0,2", "0,3 12,3 12,6 0,6"], [1, 2]).defects
    == [gap("0,2 12,2 12,3 0,3"), areas("72", "60")]
  expect examined([west, east], [both, "0,3 12,3 12,6 0,6"], [1, 2]).defects
    == [:overlap(covered([1, 2], "0,3 12,3 12,6 0,6")), areas("72", "108")]
}

test "land that the parents surround is outside them" {
  around = ["0,0 6,0 6,2 4,2 4,4 6,4 6,6 0,6", "6,0 12,0 12,6 6,6 6,4 8,4 8,2 6,2"]
  expect examined(around, [both], [1]).defects
    == [:outside_parent(covered([1], "4,2 8,2 8,4 4,4")), areas("64", "72")]
  expect examined(around, around, [1, 2]).defects.is_empty()
}

test "a lot has to share land with the parent that its owner is from, however little" {
  expect examined([west, east], [west, east], [2, 2]).defects == [wrong_parent(1, 2)]

  tip = "6.000000000000000000000000000000000000001,3"
  lots = ["0,0 6,0 {tip} 6,6 0,6", "6,0 12,0 12,6 6,6 {tip}"]
  expect examined([west, east], lots, [2, 2]).defects.is_empty()
}

test "a wrong parent is named beside any other defects" {
  expect examined([west, east], ["0,0 6,6 6,0 0,6"], [2]).defects
      .filter(defect => defect is not :gap(_))
    == [:self_crossing(SelfCrossing { lot: 1, at: point("3,3") }), wrong_parent(1, 2)]
  expect examined([west, east], [both, "20,0 21,0 21,1"], [1, 1]).defects
    is [:outside_parent(_), :sliver(_), :areas_differ(_), :wrong_parent(_)]
}

test "an ordinary filing never has a wrong parent" {
  expect examined([west], [east], [1]).defects is [:gap(_), :outside_parent(_)]
}

test "the parents may have 10,000 corners, and no more" {
  (strips, block) = (List.filled_by(10, y => strip(y)), "0,0 997,0 997,10 0,10")
  expect examined(strips, [block], [1]).defects.is_empty()
  expect examined(strips + ["0,-1 1,-1 0,-2"], [block], [1]) fails error.Error { status: 422, .. }
}

fn transfer(lot: Int, parent_id: Int, from: Str, to: Str, area: Str) -> Transfer {
  Transfer { lot, parent_id, from, to, area: number(area) }
}

test "land that changes owners is listed by lot and then parent, with its exact area" {
  lots = ["5,0 12,0 12,6 9,6", "0,0 5,0 9,6 0,6"]
  expect examined([west, east], lots, [2, 1], ["Ann", "Bo"]).transfers
    == [transfer(1, 1, "Ann", "Bo", "3/4"), transfer(2, 2, "Bo", "Ann", "27/4")]
  expect examined([west, east], lots, [2, 1], ["Ann", "ANN"]).transfers.is_empty()
  expect examined([west, east], [west, east], [1, 2], ["Ann", "Bo"]).transfers.is_empty()
}

test "pieces that one lot takes from one parent are one transfer, however small" {
  x = "6.000000000000000000000000000000000000001"
  line = "6,0 {x},1 6,2 6,4 {x},5 6,6"
  expect examined(
    [west, east],
    ["0,0 {line} 0,6", "12,0 {line} 12,6"],
    [1, 2],
    ["Ann", "Bo"],
  ).transfers == [transfer(1, 2, "Bo", "Ann", "0.000000000000000000000000000000000000002")]
}

test "there are no transfers while there's a defect of any kind" {
  owners = ["Ann", "Bo"]
  (gap, sliver) = (["0,0 11,0 11,6 0,6"], ["1,0 12,0 12,6 0,6 0,1", "0,0 1,0 0,1"])
  expect examined([west, east], gap, [1], owners).transfers.is_empty()
  expect examined([west, east], sliver, [1, 1], owners).transfers.is_empty()
  expect examined([west, east], [west, east], [2, 1], owners).transfers.is_empty()
}

// Strips that run east to west are turned to run north to south.
fn turned(parents: Int, lots: Int) -> Findings {
  rows = List.filled_by(parents, y => notation.rectangle(0, y, lots, y + 1))
  columns = List.filled_by(lots, x => notation.rectangle(x, 0, x + 1, parents))
  examined(rows, columns, List.filled(lots, 1))
}

test "a sound replat's old and new lines may cross at 2,000 points, and no more" {
  set_time_limit(120s)
  expect turned(41, 51).defects.is_empty() and turned(2, 2001).defects.is_empty()
  expect turned(30, 70) fails error.Error { status: 422, .. }
  _ = turned(30, 70) catch e {
    expect e.client_code() == "too_tangled"
    expect e.attachments() is [("defects", listed)] and listed.utf8() == "[]"
  }
}

// Lines of 498 corners each, between a west and an east side that they have in common.
fn line(y: Int, offset: Int) -> List<Text> {
  var corners: List<Text> = ["0,{y}"]
  corners.append(List.filled_by(496, n => "{4 * n + 1 + offset},{y}"))
  corners + ["2000,{y}"]
}

fn bands(south_offset: Int, north_offset: Int) -> List<Text> {
  List.filled_by(10, y => (line(y, south_offset) + line(y + 1, north_offset).reversed()).join(" "))
}

test "a sound replat isn't too tangled, even if each corner is partway along three other sides" {
  set_time_limit(120s)
  expect examined(bands(0, 1), bands(2, 3), List.filled_by(10, at => at + 1)).defects.is_empty()
}
