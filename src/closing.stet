// Takes the closed methods out of a tree, so that what's left can be planned like any other.
import ./names { MethodKey }
import ./tree { Method, Output, Piece, Share }

// How many more carcasses may use each method that has a limit.
pub type Remaining = Map<MethodKey, Int>

// Returns the piece without its closed methods, at any depth, or none if they're all closed.
pub fn open_part(piece: Piece, remaining: Remaining) -> Piece? {
  var methods = List<Method>()
  for method in piece.methods {
    if remaining.get(MethodKey(piece.name, method.name)) == 0 { continue }
    if open_method(method, remaining) is some(open) { methods.push(open) }
  }

  if methods.is_empty() { none } else { Piece { name: piece.name, methods } }
}

// Returns none if the method yields a piece that has no open method.
fn open_method(method: Method, remaining: Remaining) -> Method? {
  var shares = List<Share>()
  for share in method.shares {
    output: Output = match share.output {
      :piece(inner) => :piece(try open_part(inner, remaining))
      :product(_) | :waste(_) => share.output
    }

    shares.push(Share { percent: share.percent, output })
  }

  Method.of(method.name, method.labor, shares) else panic("the percentages haven't changed")
}
