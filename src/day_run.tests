import ./notation
import ./prices as price_list
import ./sheet as sheets

// A loin is worth most as steaks, and the box's steaks are a product that has no price.
const spec_text = """
  box: 1 kg
    method pack: labor 0
      loin: 100%
        method steaks: labor 0
          boxed steak: 100%
        method whole: labor 0
          roast: 100%
  loin: 1 kg
    method whole: labor 0
      roast: 100%
    method steaks: labor 0
      steak: 100%
  nest: 1 kg
    method open: labor 0
      loin: 100%
        method steaks: labor 0
          loin: 100%
            method steaks: labor 0
              steak: 100%
  crate: 1 kg
    method pack: labor 0
      Boxed Steak: 50%
      lid: 50%
  """

fn schedule_of(sheet_text: Str) -> Schedule {
  cuts = notation.parse(spec_text)
  plan_run(
    sheets.parse(sheet_text, cuts),
    cuts,
    price_list.parse("product,price\nsteak,9\nroast,5"),
  ).schedule
}

// Gives each batch's lot, its count and its first method.
fn batches_of(sheet_text: Str) -> List<Text> {
  schedule_of(sheet_text).batches.map(batch => {
    how: Text = match batch.outcome {
      :planned(decision) => decision.method().method.text
      :unpriced => "unpriced"
      :no_method_left => "no method"
    }

    "{batch.lot}: {batch.count} {how}"
  })
}

test "earlier lots get first call on a limit, even if a later one would earn more" {
  expect batches_of("lot loin: 2\nlot loin: 4 x 50 kg\nlimit loin: steaks: 3\nlimit loin: whole: 2")
    == ["0: 2 steaks", "1: 1 steaks", "1: 2 whole", "1: 1 no method"]
}

test "a limit that runs out with its lot leaves no empty batch" {
  expect batches_of("lot loin: 3\nlot loin: 1\nlimit loin: steaks: 3")
    == ["0: 3 steaks", "1: 1 whole"]
}

test "a carcass counts once, even if it uses a method inside itself" {
  expect batches_of("lot nest: 3\nlimit loin: steaks: 2") == ["0: 2 open", "0: 1 no method"]
}

test "an unpriced carcass uses no limit, and a later one is planned once that method closes" {
  expect batches_of("lot box: 5\nlot loin: 2\nlot box: 5\nlimit loin: steaks: 2")
    == ["0: 5 unpriced", "1: 2 steaks", "2: 5 pack"]
}

fn unpriced_of(sheet_text: Str) -> List<Text> {
  schedule_of(sheet_text).unpriced.map(product => "{product.line} {product.name.text}")
}

test "missing prices are listed for the lots' cuts alone, in the specification's order" {
  expect unpriced_of("lot loin: 1").is_empty()
  expect unpriced_of("lot crate: 1") == ["22 Boxed Steak", "23 lid"]
  expect unpriced_of("lot crate: 1\nlot box: 1\nlimit loin: steaks: 0")
    == ["5 boxed steak", "23 lid"]
}
