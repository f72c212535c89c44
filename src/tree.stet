// A cutting specification: every way in which each large cut may be divided.
import ./amounts { Money, Percent, Rate, Weight }
import ./names { Name }

pub data LargeCut { weight: Weight, piece: Piece }

// Something to be divided, by one of its methods.
pub data Piece { name: Name, methods: List<Method> } where methods.size > 0

pub type Method {
  pub readonly name: Name,
  pub readonly labor: Labor,
  pub readonly shares: List<Share>,
}
  // The products and the stated waste account for the whole piece.
  claim @shares.sum(share => share.percent) == 100

pub data Share { percent: Percent, output: Output }

pub type Output = product(Product) | waste(Name) | piece(Piece)

// Something that's sold by weight. Trimmings are a product whose name is "trim" and a grade.
pub data Product { name: Name, line: Int }

pub data Labor { per_piece: Rate, per_kilogram: Rate }

pub fn Method.of(take name: Name, labor: Labor, take shares: List<Share>) -> Method? {
  claim (result is not none) == ((old shares).sum(share => share.percent) == 100)

  if shares.sum(share => share.percent) != 100 { return none }
  Method { name, labor, shares }
}

pub fn Labor.cost(self, weight: Weight) -> Money {
  claim result.exact() == 1000 * @per_piece.units + weight.units * @per_kilogram.units

  Money.flat(@per_piece).plus(Money.for_weight(weight, @per_kilogram))
}
