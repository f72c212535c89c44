// Weights as they're shown. Nothing is planned or valued from these.
import ./amounts { kilograms_text, tenths_text }

// `step` is how many grams the last decimal place stands for.
pub table Precision | step: i128 {
  grams             | 1
  tenths            | 100
}

// A true weight, and how many steps are shown for it. It's in grams, since the total of several
// Weights may not fit in one.
pub type Reading {
  pub readonly grams: i128,
  pub readonly steps: i128,
  pub readonly precision: Precision,
}

// Rounds to the nearest step, with half a step going up.
pub fn Reading.new(grams: i128, precision: Precision) -> Reading {
  steps = grams.div_round(precision.step, :half_up) else panic("a step isn't zero")
  Reading { grams, steps, precision }
}

// Shares out what's shown among the parts of this weight. Rounded each by itself, they might not
// add up to it. So each is rounded down, and the spare steps go to those that lost most, and then
// to the earlier ones.
pub fn Reading.split(self, parts: [i128]) -> List<Reading> {
  step = @precision.step
  losses = parts.map(grams => grams.floor_mod(step))
  spare = @steps - parts.sum(grams => grams.floor_div(step))

  // The parts that lost more than this get a step, and so do the first few that lost just this.
  var cutoff = step
  while losses.count(loss => loss >= cutoff) < spare { cutoff -= 1 }

  var left_for_ties = spare - losses.count(loss => loss > cutoff), readings = List<Reading>()
  for at, grams in parts {
    var steps = grams.floor_div(step)
    if losses[at] > cutoff {
      steps += 1
    } else if losses[at] == cutoff and left_for_ties > 0 {
      steps += 1
      left_for_ties -= 1
    }

    readings.push(Reading { grams, steps, precision: @precision })
  }

  readings
}

pub fn Reading.text(self) -> Text {
  match @precision {
    :grams => kilograms_text(@steps)
    :tenths => tenths_text(@steps)
  }
}

// Says that `text` is this weight to the gram, or a number of tenths that's less than 0.1 kg off.
pub spec fn shows(text: Text, grams: i128, precision: Precision) -> Bool {
  match precision {
    :grams => text == kilograms_text(grams)
    :tenths => any tenths: i128 {
      -100 < 100 * tenths - grams < 100 and text == tenths_text(tenths)
    }
  }
}
