import keys
import server/scenarios
import ./scenes { enter_cow, owner, test_keys, try_to_enter_cow, with_server }

with scenarios
with Keys, keys.KeyChecks = test_keys()

// Each row has the ways to type one piece of a name, and no two rows are the same piece.
const pieces: List<List<Text>> = [
  ["ß", "ss", "SS", "ẞ"],
  ["σ", "ς", "Σ"],
  ["i", "ı", "İ", "I", "I\u{307}", "i\u{307}"],
  ["í", "Í", "ı\u{301}", "İ\u{301}"],
  ["ị", "Ị", "İ\u{323}"],
  ["é", "É", "e\u{301}", "E\u{301}"],
  ["e", "E"],
  ["ė", "E\u{307}"],
  ["ｅ"],
  ["'", "‘", "’"],
  ["`"],
  ["x y", "x  y", "X\u{a0}Y", "x\u{202f} y", "x\u{3000}y", "x\ty"],
  ["xy", "XY"],
  ["x-y"],
  ["x\u{200b}y"],
]

type Piece = Int where 0 <= it < 15
type Way = Int where 0 <= it < 12

// A piece of the first name. The second has the same piece, unless it has `other`.
data Pair { piece: Piece, other: Piece?, ways: (Way, Way) }
type Pairs = List<Pair> where 1 <= it.size <= 4

fn typed(piece: Piece, way: Way) -> Text { pieces[piece][way % pieces[piece].size] }

test "two names are the same exactly if they have the same pieces" (pairs: Pairs) {
  first = pairs.map(pair => typed(pair.piece, pair.ways.0)).join("")
  second = pairs.map(pair => typed(pair.other else pair.piece, pair.ways.1)).join("")
  expect (key(first) == key(second))
    == pairs.all(pair => (pair.other else pair.piece) == pair.piece)
}

test "no letter's capital, or its accents typed separately, makes another name" {
  for code in unicode.case_pairs() {
    name = "{Char.of(u32(code)) else panic("it's a letter")}"
    for other in [unicode.upper(name), unicode.lower(name), unicode.nfd(name)] {
      expect key(other) == key(name)
    }
  }
}

test "tags, looking one up and the named bull all go by the same rule" {
  with_server(() => {
    for ways in pieces { _ = enter_cow(owner(), ways[0], sire: ways[0]) }
    for at, ways in pieces {
      for name in ways {
        expect try_to_enter_cow(owner(), name, sire: name).status() == 409
        found = owner().get("/cows?tag={name.percent_encode()}")
        expect found.int_at("items.size") == 1 and found.text_at("items.0.tag") == ways[0]
        list = owner().get("/breeding-list?sire={name.percent_encode()}")
        for cow in 0..pieces.size {
          expect (list.text_at("excluded.{cow}.reason") == "related_to_sire") == (cow == at)
        }
      }
    }
  })
}
