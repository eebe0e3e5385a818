// The penalized score, and the rule that picks a term's shape by it. Lower is better.

// AIC charges 2, which now and then gives a very wiggly curve. 1.4 times that is the usual remedy.
const cost_of_freedom = 2.8

// A change in the fit that's smaller than this share of the variance may be only rounding. Without
// it, rounding would decide between shapes that both fit exactly.
pub const variance_rounding = 1e-12

// A shape is charged for each step that it is from being absent. A split term's categories are
// charged for their own shapes too.
pub table Shape | steps: Int {
  absent        | 0
  straight      | 1
  categorical   | 1
  curved        | 2
  split         | 1
}

// A NaN would neither win nor lose a comparison.
pub type Score = F64 where it.is_finite()

pub data Scorer { row_count: Int, strictness: F64 }

// Whether the terms can use this many degrees of freedom, and leave some to judge them by. The
// baseline takes one more.
pub fn Scorer.has_room_for(self, freedom: F64) -> Bool {
  freedom == 0.0 or freedom < F64(@row_count - 1)
}

pub fn Scorer.score(self, explained: F64, freedom: F64, steps: Int) -> Score {
  require @has_room_for(freedom)

  n = F64(@row_count)
  corrected = if freedom == 0.0 { 0.0 } else { freedom * n / (n - 1.0 - freedom) }
  penalty = cost_of_freedom * corrected + n.ln() * F64(steps)

  // Rounding can take a perfect fit just over 1.
  unexplained = max(1.0 - explained, 0.0)
  n * (unexplained + n * variance_rounding).ln() + @strictness * penalty
}

// The whole model's score with one term in each shape, and the other terms refitted around it.
// It's none for a shape that the term can't take, or that there are too few rows for. A term can't
// be curved if a copy of it is.
pub data Scores {
  absent: Score,
  straight: Score? = none,
  categorical: Score? = none,
  curved: Score? = none,
  // With an effect for each category. A term needs two or more categories to be by.
  split: Score? = none,
}

// It mentions a split only where one was tried.
pub Scores is Shown {
  fn text(self) -> Text {
    split = if @split is none { "" } else { ", split: {shown(@split)}" }
    "Scores \{ absent: {@absent}, straight: {shown(@straight)}, "
      + "categorical: {shown(@categorical)}, curved: {shown(@curved)}{split} }"
  }
}

fn shown(score: Score?) -> Text {
  if score is some(it) { "some({it})" } else { "none" }
}

// The score of the best effect that isn't split, which may be an absent one.
pub fn Scores.shared(self) -> Score {
  claim any shape: Shape { shape != :split and @of(shape) == result }
  claim every shape: Shape {
    if shape != :split and @of(shape) is some(score) { result <= score }
  }

  var best = @absent
  for rival in [@straight, @categorical, @curved] {
    if rival is some(score) and score < best { best = score }
  }

  best
}

// The shape with the lowest score. A tie goes to the simpler one.
pub fn Scores.winner(self) -> Shape {
  claim @is_earned(result)

  // A term is never simplified into a shape that scores worse.
  claim every other: Shape {
    if @of(other) is some(theirs) and @of(result) is some(ours) { not (theirs < ours) }
  }

  var winner = Shape.absent, best = @absent
  if @straight is some(score) and score < best { (winner, best) = (:straight, score) }
  if @categorical is some(score) and score < best { (winner, best) = (:categorical, score) }
  if @curved is some(score) and score < best { (winner, best) = (:curved, score) }
  if @split is some(score) and score < best { :split } else { winner }
}

pub fn Scores.of(self, shape: Shape) -> Score? {
  match shape {
    :absent => @absent
    :straight => @straight
    :categorical => @categorical
    :curved => @curved
    :split => @split
  }
}

// A term that's kept beats leaving it out, and a curved one beats a straight line too. A split one
// beats every shared shape.
pub spec fn Scores.is_earned(self, shape: Shape) -> Bool {
  match shape {
    :absent => true
    :straight => @straight is some(score) and score < @absent
    :categorical => @categorical is some(score) and score < @absent
    :curved => @curved is some(score) and score < @absent and score < (@straight else @absent)
    :split => @split is some(score) and every other: Shape {
      if other != :split and @of(other) is some(theirs) { score < theirs }
    }
  }
}
