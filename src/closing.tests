import ./names { Name }
import ./notation

const fore = """
  fore: 100 kg
    method primals: labor 0
      rib: 0%
        method chops: labor 0
          chop: 100%
        method whole: labor 0
          roast: 100%
      chuck: 100%
        method whole: labor 0
          roast: 100%
    method whole: labor 0
      roast: 100%
  """

fn shape(piece: Piece) -> Text {
  methods = piece.methods.map(method => {
    inner = method.shares.map(share => if share.output is :piece(each) { shape(each) } else { "" })
    method.name.text + inner.join("")
  })

  "({methods.join(" ")})"
}

// Each limit is a piece, a method and how many more carcasses may use it.
fn left_open(limits: [(Str, Str, Int)]) -> Text {
  remaining = Map.of(limits, limit => (MethodKey(Name(limit.0), Name(limit.1)), limit.2))
  open = open_part(notation.parse(fore)[0].piece, remaining) else return "nothing"
  shape(open)
}

test "a method stays open until its limit is used up" {
  expect left_open([("rib", "chops", 1)]) == "(primals(chops whole)(whole) whole)"
  expect left_open([("Rib", "CHOPS", 0)]) == "(primals(whole)(whole) whole)"
}

test "a limit leaves alone the methods of the same name under other pieces" {
  expect left_open([("rib", "whole", 0)]) == "(primals(chops)(whole) whole)"
  expect left_open([("fore", "whole", 0)]) == "(primals(chops whole)(whole))"
}

test "a piece with no open method closes the method that yields it, even at 0%" {
  expect left_open([("rib", "chops", 0), ("rib", "whole", 0)]) == "(whole)"
  expect left_open([("chuck", "whole", 0), ("fore", "whole", 0)]) == "nothing"
}
