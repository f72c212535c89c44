// Weights as they're shown. Nothing is planned or valued from these.
import ./amounts { kilograms_text, tenths_text }

// `step` is how many grams the last decimal place stands for.
pub table Precision | step: i128 {
  grams             | 1
  tenths            | 100
}

// A true weight, and how many steps are shown for it. It's in grams, since the total of several
// Weights may not fit in one.
pub type Reading {
  pub readonly grams: i128,
  pub readonly steps: i128,
  pub readonly precision: Precision,
}
  // What's shown is the true weight, or in tenths, less than 0.1 kg from it.
  claim if @precision is :grams { @steps == @grams } else { -100 < 100 * @steps - @grams < 100 }

// Rounds to the nearest step, with half a step going up.
pub fn Reading.new(grams: i128, precision: Precision) -> Reading {
  claim result.grams == grams and result.precision == precision
  claim if precision is :tenths and grams >= 0 { -50 < 100 * result.steps - grams <= 50 }

  steps = grams.div_round(precision.step, :half_up) else panic("a step isn't zero")
  Reading { grams, steps, precision }
}

// Shares out what's shown among the parts of this weight. Rounded each by itself, they might not
// add up to it. So each is rounded down, and the spare steps go to those that lost most, and then
// to the earlier ones.
pub fn Reading.split(self, parts: [i128]) -> List<Reading> {
  proved require parts.sum() == @grams

  claim result.size == parts.size
  claim every at, part in result { part.grams == parts[at] and part.precision == @precision }
  claim result.sum(part => part.steps) == @steps

  step = @precision.step
  losses = parts.map(grams => grams.floor_mod(step))
  floors = parts.map(grams => grams.floor_div(step))
  proof losses_are_bounded(parts, floors, losses, @precision)
  gets_spare = pick_largest(losses, @steps - floors.sum(), step)

  var readings = List<Reading>()
  for at, grams in parts {
    invariant readings.sum(part => part.steps)
      == floors[..at].sum() + gets_spare[..at].count(gets => gets)

    steps = floors[at] + Int(gets_spare[at])
    readings.push(Reading { grams, steps, precision: @precision })
  }

  readings
}

// Each part loses less than a step, so there are never more spare steps than parts that lost some.
proof fn losses_are_bounded(parts: [i128], floors: [i128], losses: [i128], precision: Precision) {
  require floors.size == parts.size and losses.size == parts.size
  require every at in 0..parts.size {
    parts[at] == precision.step * floors[at] + losses[at] and 0 <= losses[at] < precision.step
  }

  claim 0
    <= parts.sum() - precision.step * floors.sum()
    <= precision.step * losses.count(loss => loss > 0)

  last = parts.size - 1
  if last >= 0 {
    losses_are_bounded(parts[..last], floors[..last], losses[..last], precision)
  }
}

// Marks the `count` largest losses, and of equal ones, the earlier.
fn pick_largest(losses: [i128], count: i128, step: i128) -> List<Bool> {
  proved require 0 <= count <= losses.count(loss => loss > 0)
  proved require step > 0 and every loss in losses { loss < step }

  claim result.size == losses.size and result.count(is_picked => is_picked) == count
  claim every at, is_picked in result {
    if is_picked { losses[at] > 0 }
  }

  // All that are above this are picked, and so are the first few that equal it.
  var cutoff = step
  while losses.count(loss => loss >= cutoff) < count {
    invariant cutoff > 0 and losses.count(loss => loss > cutoff) <= count

    cutoff -= 1
  }

  var left_for_ties = count - losses.count(loss => loss > cutoff), picks = List<Bool>()
  for at, loss in losses {
    invariant picks.count(is_picked => is_picked)
        + left_for_ties
        + losses[at..].count(each => each > cutoff)
      == count
    invariant 0
      <= left_for_ties
      <= losses[at..].count(each => each >= cutoff) - losses[at..].count(each => each > cutoff)

    wins_tie = loss == cutoff and left_for_ties > 0
    if wins_tie { left_for_ties -= 1 }
    picks.push(loss > cutoff or wins_tie)
  }

  picks
}

pub fn Reading.text(self) -> Text {
  claim shows(result, @grams, @precision)

  match @precision {
    :grams => kilograms_text(@steps)
    :tenths => tenths_text(@steps)
  }
}

// Says that `text` is this weight to the gram, or a number of tenths that's less than 0.1 kg off.
pub spec fn shows(text: Text, grams: i128, precision: Precision) -> Bool {
  match precision {
    :grams => text == kilograms_text(grams)
    :tenths => any tenths: i128 {
      -100 < 100 * tenths - grams < 100 and text == tenths_text(tenths)
    }
  }
}
