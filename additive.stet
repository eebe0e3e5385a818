// Fits an outcome as a baseline plus a separate curve for each input.

pub module

import ./src/dataset
import ./src/problem

pub type Column = dataset.Column
pub type Dataset = dataset.Dataset
pub type Problem = problem.Problem
