// Who is the same owner. `key_of_owner` in database/rules.stet decides, for searches and replats.
import keys { FakeKeys }
import unicode
import server/scenarios { TestClient }
import ./testing/notation { rectangle }
import ./testing/office {
  matching, new_clerk, new_parcel, owned_by, try_approve, try_replat, with_server,
}

with scenarios
with Keys, KeyChecks = FakeKeys.with_keys([("DATABASE_URL", "".bytes)])

test "owners are the same just if a search calls them equal" {
  with_server(() => {
    (cleo, sam, _) = office.open_office()
    for at, owner in ["PEÑA", "Pen\u{303}a", "Pena", "Peña ", "Peña."] {
      x = 100 * at
      ours = new_parcel(cleo, rectangle(x, 200, x + 100, 300), "Peña")
      theirs = new_parcel(cleo, rectangle(x, 300, x + 100, 400), owner)
      filed = try_replat(sam, [ours, theirs], [rectangle(x, 200, x + 100, 400)], [ours])
      is_same = owned_by(cleo, "Peña").has(theirs)
      expect is_same == (at < 2) and filed.int_at("transfers.size") == Int(not is_same)
      expect try_approve(cleo, filed.int_at("id")).status() == if is_same { 200 } else { 409 }
    }
  })
}

test "a search by owner ignores the case of accented letters too" {
  with_server(() => {
    cleo = new_clerk("cleo")
    id = new_parcel(cleo, office.square, owner: "JOSÉ MUÑOZ")
    expect matching(cleo, `owner contains "Muñoz"`) == [id]
  })
}

test "a search finds an owner by a name whose letters have only lately been given capitals" {
  with_server(() => {
    cleo = new_clerk("cleo")
    names: [Str] = [
      "ƛaʔuuk Family Trust",
      "Ramɤ",
      "Ann Lee",
      "A\u{1c8a}",
      "A\u{a7cd}",
      "A\u{10d70}",
      "A\u{16ebb}",
    ]
    for x, name in names { _ = new_parcel(cleo, rectangle(x, 0, x + 1, 1), name) }

    for at, name in names { expect owned_by(cleo, name) == [at + 1] }

    expect matching(cleo, `owner contains "ƛaʔuuk"`) == [1]
    expect owned_by(cleo, "ƛaʔuuk FAMILY TRUST") == [1]
  })
}

// No two are the same name, or part of another. Some differ only by an accent, which counts.
const owners: [Str] = [
  "Ann Lee", "Peña", "Pena", "Élise Côté", "Großmann", "Łukasz Żak", "Nguyễn Đức", "Søren Ås",
  "Işık", "Οδυσσέας", "Фёдор", "Արամ", "김민준",
]

// The ways that different keyboards and habits would write one name.
fn spellings(name: Str) -> List<Text> {
  cases: List<Text> = [name, unicode.upper(name), unicode.lower(name)]
  cases + cases.map(spelling => unicode.nfd(spelling))
}

test "however an owner's name was typed, each way to type it finds their parcels and no others" {
  with_server(() => {
    cleo = new_clerk("cleo")
    var owned = List<List<Int>>()
    for x, owner in owners {
      var ids = List<Int>()
      for y, spelling in spellings(owner) {
        ids.push(new_parcel(cleo, "{x},{y} {x + 1},{y} {x},{y + 1}", spelling))
      }

      owned.push(ids)
    }

    for at, owner in owners {
      for spelling in spellings(owner) {
        for comparison in ["contains", "starts_with", "like", "="] {
          expect owned_by(cleo, spelling, comparison) == owned[at]
        }
      }
    }

    // Alone, this ends in the form of sigma that's for the end of a word.
    expect matching(cleo, `owner contains "οδυς"`) == owned[9]
  })
}

// Between them, these have every character that's wanted.
fn names_with_each(is_wanted: fn(Str) -> Bool) -> List<Text> {
  var letters = List<Text>()
  for code in 0x21..0x20000 {
    letter = "{Char.of(u32(code)) else continue}"
    if is_wanted(letter) { letters.push(letter) }
  }

  letters.chunks(50).map(part => part.join(""))
}

fn has_case(letter: Str) -> Bool { unicode.upper(letter) != unicode.lower(letter) }

test "whatever letters a name has, it finds its parcel as it was typed" {
  set_time_limit(120s)
  names = names_with_each(letter => {
    is_composed = unicode.nfd(letter) != letter and not ("가" <= letter <= "힣")
    has_case(letter) or is_composed or letter <= "~"
  })

  with_server(() => {
    cleo = new_clerk("cleo")
    for x, name in names + names.map(name => unicode.nfd(name)) {
      id = new_parcel(cleo, rectangle(x, 0, x + 1, 1), name)
      for comparison in ["=", "contains"] { expect owned_by(cleo, name, comparison).has(id) }
    }
  })
}

// Registers two neighbors, with their west side at x. Searches and a replat have to agree on
// whether they have one owner.
fn are_one_owner(clerk: TestClient, surveyor: TestClient, x: Int, one: Str, other: Str) -> Bool {
  ours = new_parcel(clerk, rectangle(x, 0, x + 1, 500), one)
  theirs = new_parcel(clerk, rectangle(x, 500, x + 1, 1000), other)
  merger = try_replat(surveyor, [ours, theirs], [rectangle(x, 0, x + 1, 1000)], [theirs])
  is_same = merger.int_at("transfers.size") == 0
  expect owned_by(clerk, one).has(theirs) == is_same and owned_by(clerk, other).has(ours) == is_same
  expect try_approve(clerk, merger.int_at("id")).status() == if is_same { 200 } else { 409 }
  is_same
}

test "whatever letters a name has, it's one owner in either case, to searches and replats alike" {
  set_time_limit(120s)
  with_server(() => {
    cleo = new_clerk("cleo")
    sam = office.new_surveyor(cleo, "sam")
    for x, name in names_with_each(has_case) {
      expect are_one_owner(cleo, sam, 2 * x, name, unicode.upper(name))
      expect are_one_owner(cleo, sam, 2 * x + 1, name, unicode.lower(name))
    }
  })
}

test "each i is one letter, a sharp s is ss, and other accents count" {
  with_server(() => {
    cleo = new_clerk("cleo")
    sam = office.new_surveyor(cleo, "sam")
    a = new_parcel(cleo, office.square, "Pena")
    b = new_parcel(cleo, rectangle(100, 0, 200, 100), "Peña")
    expect owned_by(cleo, "PEÑA") == [b]
    merger = try_replat(sam, [a, b], [rectangle(0, 0, 200, 100)], [b])
    expect merger.json_at("transfers")
      == `[{"lot":1,"parent_id":1,"from":"Pena","to":"Peña","area":"10000"}]`
    expect try_approve(cleo, merger.int_at("id")).text_at("code") == "needs_deed"

    expect are_one_owner(cleo, sam, -1, "Ali Demir", "ALİ DEMİR")
    expect are_one_owner(cleo, sam, -2, "Ali Demir", "ALI\u{307} DEMI\u{307}R")
    expect are_one_owner(cleo, sam, -3, "Groß", "GROẞ")
    expect are_one_owner(cleo, sam, -4, "Groß", "Gross")
  })
}

// None begins with a dot above, which an i may have anyway.
const accents: [Str] = [
  "",
  "\u{301}",
  "\u{308}",
  "\u{323}",
  "\u{327}",
  "\u{328}",
  "\u{330}",
  "\u{301}\u{307}",
  "\u{328}\u{301}",
  "\u{323}\u{331}",
]

test "however an i or a double s is written, just its accents tell two owners apart" {
  set_time_limit(120s)
  ways = each("i I ı İ i\u{307} I\u{307} ı\u{307} İ\u{307}", "ß ẞ ss SS sS").words().list()
  with_server(() => {
    cleo = new_clerk("cleo")
    names = accents.map(accent => ways.map(way => "{way}{accent}z{way}"))
      + [ways.map(way => "{way}ż{way}")]
    for x, name in names.flat_map(alike => alike) {
      _ = new_parcel(cleo, rectangle(x, 0, x + 1, 1), name)
    }

    for at, alike in names {
      ids = List.filled_by(ways.size, n => at * ways.size + n + 1)
      for name in alike { expect owned_by(cleo, name) == ids }
    }
  })
}
