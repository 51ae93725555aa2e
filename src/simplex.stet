// A small linear program, solved by the simplex method with bounded variables: choose each x from 0
// to 1, to make gains · x as large as possible, while every band's weights · x stays near zero.
//
// It works in floats, so its answer is a proposal, which the caller has to check.

// Says that |weights · x| <= width.
pub data Band { weights: List<F64>, width: F64 }

// The rows and the gains are scaled to a largest entry of 1, so anything under this is rounding.
const negligible = 1e-11

data Variable { value: F64, low: F64, high: F64 }

// How far it can move up, or down if `direction` is negative.
fn Variable.room(self, direction: F64) -> F64 {
  if direction > 0.0 { @high - @value } else { @value - @low }
}

fn Variable.move_to_bound(edit self, direction: F64) {
  @value = if direction > 0.0 { @high } else { @low }
}

// The variables are the xs and then each band's sum. `rows[i] · variables` is always 0, and the
// variable `basis[i]` has a weight of 1 in that row, and of 0 in the other rows and in `gains`.
type Tableau {
  variables: List<Variable>,
  rows: List<List<F64>>,
  basis: List<Int>,
  gains: List<F64>,
}

fn largest_size(numbers: [F64]) -> F64 {
  var largest = F64.smallest_normal()
  for number in numbers { largest = max(largest, number.abs()) }
  largest
}

// Starts with every x at 0, which is within every band.
fn Tableau.new(gains: [F64], bands: [Band]) -> Tableau {
  gain_size = largest_size(gains)
  var tableau = Tableau {
    variables: List.filled(gains.size, Variable { value: 0.0, low: 0.0, high: 1.0 }),
    rows: [],
    basis: [],
    gains: gains.map(gain => gain / gain_size) + List.filled(bands.size, 0.0),
  }

  for index, band in bands {
    size = largest_size(band.weights)
    own_column = List.filled_by(bands.size, other => if other == index { 1.0 } else { 0.0 })
    tableau.rows.push(band.weights.map(weight => weight / size) + own_column)
    tableau.basis.push(tableau.variables.size)
    tableau.variables.push(Variable {
      value: 0.0,
      low: -band.width / size,
      high: band.width / size,
    })
  }

  tableau
}

// Returns the variable that's most worth moving, or none at the optimum.
fn Tableau.entering(self) -> Int? {
  var best: Int? = none, best_gain = negligible
  for column, gain in @gains {
    if gain.abs() > best_gain and @variables[column].room(gain) > 0.0 {
      (best, best_gain) = (column, gain.abs())
    }
  }

  best
}

// Moves a variable until it or a basic one reaches a bound. In the second case the two trade
// places.
fn Tableau.advance(edit self, column: Int) {
  direction = @gains[column].sign()
  var distance = @variables[column].room(direction), blocker: Int? = none
  for index, row in @rows {
    rate = -row[column] * direction
    if rate.abs() <= negligible { continue }
    allowed = max(@variables[@basis[index]].room(rate), 0.0) / rate.abs()
    if allowed < distance { (distance, blocker) = (allowed, index) }
  }

  for index, row in @rows {
    @variables[@basis[index]].value -= row[column] * direction * distance
  }

  if blocker is some(index) {
    @variables[column].value += direction * distance
    @variables[@basis[index]].move_to_bound(-@rows[index][column] * direction)
    @pivot(index, column)
  } else {
    @variables[column].move_to_bound(direction)
  }
}

fn eliminate(edit row: [F64], pivot_row: [F64], column: Int) {
  factor = row[column]
  for index, edit entry in row { entry -= factor * pivot_row[index] }
}

fn Tableau.pivot(edit self, index: Int, column: Int) {
  pivot_row = @rows[index].map(entry => entry / @rows[index][column])
  for edit row in @rows { eliminate(edit row, pivot_row, column) }
  eliminate(edit @gains, pivot_row, column)
  @rows[index] = pivot_row
  @basis[index] = column
}

pub fn maximize(gains: [F64], bands: [Band]) -> List<F64> {
  require bands.all(band => band.weights.size == gains.size)

  var tableau = Tableau(gains, bands)

  // It takes a few steps for each variable. The limit is only there in case rounding makes it
  // cycle, and wherever it stops, the xs are within the bands.
  for _ in 0..100 * tableau.variables.size { tableau.advance(tableau.entering() else break) }

  tableau.variables[..gains.size].map(variable => variable.value)
}
