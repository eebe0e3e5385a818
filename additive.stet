// Fits an outcome as a baseline plus a separate curve for each input.

pub module

import ./src/dataset
import ./src/effect
import ./src/imitation
import ./src/model
import ./src/problem
import ./src/score
import ./src/term

// What goes in.
pub type Column = dataset.Column
pub type Dataset = dataset.Dataset
pub type Term = term.Term
pub type Options = model.Options
pub type Reference = effect.Reference

// What comes out.
pub type Model = model.Model
pub type Effect = effect.Effect
pub type CategoryEffect = effect.CategoryEffect
pub type Curve = effect.Curve
pub type CategoryCurve = effect.CategoryCurve
pub type Point = effect.Point
pub type Level = effect.Level
pub type Shape = score.Shape
pub type Score = score.Score
pub type Scores = score.Scores
pub type Imitation = imitation.Imitation
pub type Prediction = model.Prediction
pub type Contribution = effect.Contribution
pub type Support = effect.Support
pub type Unseen = effect.Unseen
pub type Problem = problem.Problem

// Fits the column named `outcome` by backfitting, and simplifies each term that doesn't earn its
// flexibility. Columns that no term names are ignored.
pub fn fit(rows: Dataset, outcome: Str, terms: [Term], options: Options = Options {}) -> Model
    fails Problem {
  claim same as model.fit

  model.fit(rows, outcome, terms, options)
}
