// Finds which of 300 genes affect how a plant grows, from only 60 plants. The data is made up, so
// we know the answer: growth = 20 + 0.5 * water + 3 * gene 17 - 2 * gene 120 + gene 254 + noise.
import random
import sparsepath { Options, cross_validate }

const water = 0  // The other columns are the genes.

fn name(column: Int) -> Text {
  if column == water { "water" } else { "gene {column}" }
}

fn main() {
  var rng = random.new(1), rows = List<List<F64>>(), growth = List<F64>()
  for _ in 0..60 {
    row = List.filled_by(301, _ => rng.normal())
    growth.push(20.0 + 0.5 * row[water] + 3.0 * row[17] - 2.0 * row[120] + row[254] + rng.normal())
    rows.push(row)
  }

  folds = List.filled_by(rows.size, row => row % 5)
  selection = cross_validate(rows, growth, folds, Options { required: [water] })

  first = selection.path.entries.first_items(6).map(entry => name(entry.column))
  Console.print("First to enter: {first.join(", ")}")

  Console.print("\npenalty  predictors  validation error")
  for step, score in selection.scores {
    note = if step == selection.recommended {
      "  recommended"
    } else if step == selection.best {
      "  best"
    } else {
      ""
    }

    if step % 10 != 0 and note.is_empty() { continue }

    count = "{selection.path.fits[step].predictors().size}".pad_start(11)
    error = "{score.error.to_fixed(2)} ± {score.standard_error.to_fixed(2)}".pad_start(17)
    Console.print("{score.penalty.to_fixed(4).pad_start(7)} {count} {error}{note}")
  }

  model = selection.model()
  Console.print("\nRecommended model:\n{model.intercept.to_fixed(3).pad_start(7)}  intercept")
  for column in model.predictors() {
    Console.print("{model.coefficients[column].to_fixed(3).pad_start(7)}  {name(column)}")
  }
}
