// Finds the products that have no price, which are reported and never taken to be worthless.
import ./prices { Prices }
import ./tree { LargeCut, Piece, Product, Share }

// Gives each name once, at the first line that needs its price.
pub fn unpriced_products(cuts: [LargeCut], prices: Prices) -> List<Product> {
  claim names_each_missing_price(result, cuts, prices)

  first_of_each_name(cuts.flat_map(cut => find_unpriced(cut.piece, prices)))
}

// Says that `listed` names each product that any cut may yield and that has no price, once, and
// names nothing else.
pub spec fn names_each_missing_price(listed: [Product], cuts: [LargeCut], prices: Prices) -> Bool {
  (every product in listed {
    any cut in cuts { lacks_price(cut.piece, product, prices) }
  })
    and every cut in cuts {
      every product: Product {
        if lacks_price(cut.piece, product, prices) { times_named(listed, product.name.key) == 1 }
      }
    }
}

spec fn times_named(products: [Product], key: Text) -> Int {
  products.count(product => product.name.key == key)
}

// Says that `product` comes of some method, at any depth, and isn't in the price list.
pub spec fn lacks_price(piece: Piece, product: Product, prices: Prices) -> Bool {
  any method in piece.methods {
    any share in method.shares { share_lacks_price(share, product, prices) }
  }
}

spec fn share_lacks_price(share: Share, product: Product, prices: Prices) -> Bool {
  match share.output {
    :product(made) => made == product and not prices.has(product.name.key)
    :waste(_) => false
    :piece(inner) => lacks_price(inner, product, prices)
  }
}

pub fn find_unpriced(piece: Piece, prices: Prices) -> List<Product> {
  claim every product: Product { result.has(product) == lacks_price(piece, product, prices) }

  piece.methods.flat_map(method => method.shares.flat_map(share => unpriced_in(share, prices)))
}

fn unpriced_in(share: Share, prices: Prices) -> List<Product> {
  claim every product: Product {
    result.has(product) == share_lacks_price(share, product, prices)
  }

  match share.output {
    :product(product) => if prices.has(product.name.key) { [] } else { [product] }
    :waste(_) => []
    :piece(inner) => find_unpriced(inner, prices)
  }
}

fn first_of_each_name(products: [Product]) -> List<Product> {
  claim every product in result { products.has(product) }
  claim every product in products { times_named(result, product.name.key) == 1 }

  var firsts = List<Product>(), seen = Set<Text>()
  for at, product in products {
    invariant every key: Text { times_named(firsts, key) == Int(seen.has(key)) }
    invariant every earlier in products[..at] { seen.has(earlier.name.key) }

    if seen.add(product.name.key) { firsts.push(product) }
  }

  firsts
}
