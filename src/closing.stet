// Takes the closed methods out of a tree, so that what's left can be planned like any other.
import ./names { MethodKey, Name }
import ./tree { Method, Output, Piece, Share }

// How many more carcasses may use each method that has a limit.
pub type Remaining = Map<MethodKey, Int>

pub spec fn has_open_method(piece: Piece, remaining: Remaining) -> Bool {
  any method in piece.methods { is_open(piece.name, method, remaining) }
}

spec fn is_open(piece: Name, method: Method, remaining: Remaining) -> Bool {
  remaining.get(MethodKey { piece: piece.key, method: method.name.key }) != 0
    and every share in method.shares { can_be_cut(share, remaining) }
}

spec fn can_be_cut(share: Share, remaining: Remaining) -> Bool {
  if share.output is :piece(inner) { has_open_method(inner, remaining) } else { true }
}

// Says that `open` has just the open methods of `piece`, at every depth, in order and as written.
pub spec fn is_open_part(open: Piece, piece: Piece, remaining: Remaining) -> Bool {
  kept = piece.methods.filter(method => is_open(piece.name, method, remaining))
  open.name == piece.name
    and open.methods.size == kept.size
    and every i in 0..kept.size { is_open_method(open.methods[i], kept[i], remaining) }
}

spec fn is_open_method(open: Method, method: Method, remaining: Remaining) -> Bool {
  open.name == method.name
    and open.labor == method.labor
    and open.shares.size == method.shares.size
    and every i in 0..method.shares.size {
      is_open_share(open.shares[i], method.shares[i], remaining)
    }
}

spec fn is_open_share(open: Share, share: Share, remaining: Remaining) -> Bool {
  open.percent == share.percent and match share.output {
    :piece(inner) => open.output is :piece(part) and is_open_part(part, inner, remaining)
    :product(_) | :waste(_) => open.output == share.output
  }
}

// Returns the piece without its closed methods, at any depth, or none if they're all closed.
pub fn open_part(piece: Piece, remaining: Remaining) -> Piece? {
  claim (result is not none) == has_open_method(piece, remaining)
  claim if result is some(open) { is_open_part(open, piece, remaining) }

  var methods = List<Method>()
  for at, method in piece.methods {
    spec kept = piece.methods[..at].filter(each => is_open(piece.name, each, remaining))

    invariant methods.size == kept.size
    invariant every i in 0..kept.size { is_open_method(methods[i], kept[i], remaining) }

    if remaining.get(MethodKey(piece.name, method.name)) == 0 { continue }
    if open_method(method, remaining) is some(open) { methods.push(open) }
  }

  if methods.is_empty() { none } else { Piece { name: piece.name, methods } }
}

// Returns none if the method yields a piece that has no open method.
fn open_method(method: Method, remaining: Remaining) -> Method? {
  claim (result is not none) == every share in method.shares { can_be_cut(share, remaining) }
  claim if result is some(open) { is_open_method(open, method, remaining) }

  var shares = List<Share>()
  for at, share in method.shares {
    invariant shares.size == at and every i in 0..at {
      can_be_cut(method.shares[i], remaining)
        and is_open_share(shares[i], method.shares[i], remaining)
    }

    output: Output = match share.output {
      :piece(inner) => :piece(try open_part(inner, remaining))
      :product(_) | :waste(_) => share.output
    }

    shares.push(Share { percent: share.percent, output })
  }

  Method.of(method.name, method.labor, shares) else panic("the percentages haven't changed")
}
