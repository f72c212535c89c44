// Draws specifications for other tests, and writes them out as people might. It shares no code with
// the program. Weights are in grams, shares in millionths, and prices and labor in ten-thousandths.
import random { Rng }

pub data Cut { name: Text, grams: Int, recipes: List<Recipe> }
pub data Recipe { name: Text, flat_labor: Int, labor_per_kg: Int, parts: List<Part> }
pub data Part { name: Text, millionths: Int, becomes: Becomes }

// A good is a position in `goods`.
pub type Becomes = good(Int) | waste | piece(List<Recipe>)

// The ways to type each good.
const products: List<List<Text>> = [
  ["#109 rib", "#109  RIB", "#109rib", "#109 RİB"],
  ["entrecôte", "ENTRECÔTE", "entreco\u{302}te"],
  ["strip steak", "StripSteak"],
  ["striploin", "Strip Loin", "strıploın"],
  ["trimmed loin", "Trimmed Loin"],
]

const trimmings: List<List<Text>> = [
  ["trim 50CL", "Trim  50cl", "TRİM 50CL"],
  ["trim 80CL", "TRIM 80CL", "trim\u{a0}80cl", "trim 80 CL"],
]

pub const goods = products + trimmings

pub fn is_trim(good: Int) -> Bool { good >= products.size }

// The ways to type each piece.
const pieces: List<List<Text>> = [
  ["loin", "LOİN", "loın"],
  ["Flat  Iron", "flatiron"],
  ["#112 ribeye", "#112 rib eye"],
  ["trimmed loin"],
  ["wasted"],
]

const piece_names = pieces.flat_map(names => names)
const waste_names: List<Text> = ["waste", "Waste  bone"]
const levels = 3

// Round numbers make methods tie, and ragged ones leave spare grams and fractions of a cent.
pub type Numbers = round | ragged

pub fn pick(edit rng: Rng, texts: [Text]) -> Text { texts[rng.below(texts.size)] }

pub fn random_cuts(edit rng: Rng, numbers: Numbers) -> List<Cut> {
  var cuts = List<Cut>()
  for _ in 0..=rng.below(3) {
    name = pick(edit rng, piece_names)
    grams = match numbers {
      :round => 64_000
      :ragged => rng.between(1, if rng.chance(0.3) { 20 } else { 2_000_000 })
    }

    cuts.push(Cut { name, grams, recipes: random_recipes(edit rng, numbers, levels) })
  }

  cuts
}

fn random_recipes(edit rng: Rng, numbers: Numbers, levels_left: Int) -> List<Recipe> {
  var recipes = List<Recipe>()
  for at in 0..=rng.below(3) {
    var parts = List<Part>()
    for millionths in random_shares(edit rng, numbers) {
      parts.push(random_part(edit rng, numbers, millionths, levels_left))
    }

    (flat_labor, labor_per_kg) = match numbers {
      :round => (80_000 * rng.below(2), 10_000 * rng.below(2))
      :ragged => (rng.below(2) * rng.below(50_000), rng.below(2) * rng.below(20_000))
    }

    recipes.push(Recipe { name: "m{at}", flat_labor, labor_per_kg, parts })
  }

  recipes
}

// Even among ragged numbers, half of the methods are in quarters, so that shares are often equal.
fn random_shares(edit rng: Rng, numbers: Numbers) -> List<Int> {
  step = if numbers is :round or rng.chance(0.5) { 250_000 } else { 1 }
  var shares = List<Int>(), left = 1_000_000
  for _ in 0..rng.below(4) {
    share = step * rng.between(0, left / step)
    shares.push(share)
    left -= share
  }

  shares + [left]
}

fn random_part(edit rng: Rng, numbers: Numbers, millionths: Int, levels_left: Int) -> Part {
  good = rng.below(goods.size)
  (names, becomes): (List<Text>, Becomes) = match rng.below(6) {
    0 => (waste_names, :waste)
    1 | 2 if levels_left > 1 =>
      (piece_names, :piece(random_recipes(edit rng, numbers, levels_left - 1)))
    else => (goods[good], :good(good))
  }

  Part { name: pick(edit rng, names), millionths, becomes }
}

// Writes a whole number of small units with its decimal point, as 1500 with 3 places is 1.500.
pub fn decimal(units: Int, places: Int) -> Text {
  one = 10.pow(places)
  sign = if units < 0 { "-" } else { "" }
  "{sign}{units.abs() / one}.{(units.abs() % one).zero_pad(places)}"
}

// A name as the program should print it.
pub fn tidy(name: Str) -> Text { name.replace("\u{a0}", " ").words().list().join(" ") }

// Returns the position in `pieces` of the one that has this name.
pub fn piece_named(name: Str) -> Int {
  pieces.find_where(names => names.any(each => tidy(each) == tidy(name))) else panic("it was drawn")
}

// A specification's text, and each line of it that names a good, in order.
pub data File {
  text: Text = "",
  line_count: Int = 0,
  cut_count: Int = 0,
  mentions: List<Mention> = [],
}

pub data Mention { line: Int, cut: Int, name: Text, good: Int }

// The indents, comments, blank lines, line endings and spellings of numbers are all drawn.
pub fn written(edit rng: Rng, cuts: [Cut]) -> File {
  var file = File {}
  for cut in cuts {
    weight = number(edit rng, cut.grams, 3) + pick(edit rng, [" kg", "kg", " KG", "\tkg"])
    file.add_entry(edit rng, 0, cut.name, weight)
    file.add_recipes(edit rng, cut.recipes, 0)
    file.cut_count += 1
  }

  if rng.chance(0.5) { file.text = copy file.text.trim_end() }
  file
}

fn File.add_recipes(edit self, edit rng: Rng, recipes: [Recipe], piece_indent: Int) {
  indent = piece_indent + rng.between(1, 4)
  for recipe in recipes {
    label = pick(edit rng, ["method ", "Method  "]) + recipe.name
    @add_entry(edit rng, indent, label, labor(edit rng, recipe))
    share_indent = indent + rng.between(1, 4)
    for part in recipe.parts {
      percent = number(edit rng, part.millionths, 4) + pick(edit rng, ["%", " %", "\t%"])
      @add_entry(edit rng, share_indent, part.name, percent)
      match part.becomes {
        :good(good) => @mentions.push(Mention {
          line: @line_count,
          cut: @cut_count,
          name: tidy(part.name),
          good,
        })
        :waste => {}
        :piece(inner) => @add_recipes(edit rng, inner, share_indent)
      }
    }
  }
}

fn File.add_entry(edit self, edit rng: Rng, indent: Int, label: Str, value: Str) {
  if rng.chance(0.2) {
    filler = pick(edit rng, ["", "\t", "#", "# shin: see below", "# units: kg", "# shin: 5%"])

    // To the left of a method, this one would read as the method's piece, and be refused.
    is_like_piece = filler.ends_with("%") and label.lower_ascii().starts_with("method ")
    least_indent = if is_like_piece { indent } else { 0 }
    @add_line(edit rng, " ".repeat(least_indent + rng.below(9)) + filler)
  }

  colon = pick(edit rng, [": ", ":", " :  "])
  remark = pick(edit rng, ["", "", " ", " # was: 5%", "#2"])
  @add_line(edit rng, " ".repeat(indent) + label + colon + value + remark)
}

fn File.add_line(edit self, edit rng: Rng, line: Str) {
  @text += line + pick(edit rng, ["\n", "\r\n"])
  @line_count += 1
}

fn labor(edit rng: Rng, recipe: Recipe) -> Text {
  var terms = List<Text>()
  if recipe.labor_per_kg > 0 { terms.push(number(edit rng, recipe.labor_per_kg, 4) + "/kg") }
  if recipe.flat_labor > 0 or terms.is_empty() {
    terms.push(number(edit rng, recipe.flat_labor, 4))
  }

  rng.shuffle(edit terms)
  "labor " + terms.join(pick(edit rng, [" + ", "+"]))
}

fn number(edit rng: Rng, units: Int, places: Int) -> Text {
  full = decimal(units, places)
  short = full.without_trailing_zeros()
  pick(edit rng, [full, short, "{units}e-{places}", "{short}E0"])
}
