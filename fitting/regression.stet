// Columns, and outcomes to fit with them by least squares. That's all that the descent knows of a
// table, so it serves for the caller's own and for the weighted one of a logistic step.

import ./vectors { subtract_multiple }

// Its values are centered, so it needs no intercept.
pub data Column { values: List<F64>, squared_length: F64, is_required: Bool }

pub type Regression { pub readonly columns: List<Column>, pub readonly outcomes: List<F64> }
  where outcomes.size > 0
  claim every column in @columns { column.values.size == @outcomes.size }

pub fn Regression.new(take columns: List<Column>, take outcomes: List<F64>) -> Regression {
  require outcomes.size > 0
  proved require every column in columns { column.values.size == outcomes.size }

  Regression { columns, outcomes }
}

pub fn Regression.width(self) -> Size { @columns.size }
pub fn Regression.height(self) -> Size { @outcomes.size }

pub spec fn Regression.has_columns(self, columns: [Int]) -> Bool {
  every column in columns { 0 <= column < @columns.size }
}

// What these coefficients leave of the outcomes.
pub fn Regression.linear_residuals(self, coefficients: [F64]) -> List<F64> {
  require coefficients.size == @width()

  claim result.size == @height()

  var residuals = @outcomes
  for column, coefficient in coefficients {
    if coefficient == 0.0 { continue }
    subtract_multiple(edit residuals, coefficient, @columns[column].values)
  }

  residuals
}
