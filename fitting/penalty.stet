// The elastic-net penalty on one coefficient, in standardized units.

import ./regression { Regression }

// A coefficient b costs lasso * |b| + ridge * b^2 / 2.
pub data Penalty { lasso: F64, ridge: F64 }

pub fn Penalty.on(self, regression: Regression, column: Int) -> Penalty {
  require 0 <= column < regression.width()

  if regression.columns[column].is_required { Penalty { lasso: 0.0, ridge: 0.0 } } else { self }
}

pub fn Penalty.is_zero(self) -> Bool { @lasso == 0.0 and @ridge == 0.0 }

pub fn Penalty.cost(self, coefficient: F64) -> F64 {
  @lasso * coefficient.abs() + @ridge * coefficient * coefficient / 2.0
}

// How fast the cost changes with a coefficient that isn't zero.
pub fn Penalty.slope(self, coefficient: F64) -> F64 {
  @lasso.copysign(coefficient) + @ridge * coefficient
}

// The optimality (KKT) condition for one column. Its `pull` is its dot product with the residuals,
// which is how fast the squared error falls as its coefficient grows. A NaN never passes.
pub fn Penalty.is_balanced(self, coefficient: F64, pull: F64, tolerance: F64) -> Bool {
  if coefficient == 0.0 { return pull.abs() <= @lasso + tolerance }
  (pull - @slope(coefficient)).abs() <= tolerance
}

// How far an unbalanced column is from that condition.
pub fn Penalty.miss(self, coefficient: F64, pull: F64) -> F64 {
  if coefficient == 0.0 { pull.abs() - @lasso } else { (pull - @slope(coefficient)).abs() }
}

// The best value for one coefficient while the others stay as they are.
pub fn Penalty.best_coefficient(self, coefficient: F64, pull: F64, squared_length: F64) -> F64 {
  unpenalized = squared_length * coefficient + pull
  if unpenalized.abs() <= @lasso { return 0.0 }
  (unpenalized - @lasso.copysign(unpenalized)) / (squared_length + @ridge)
}
