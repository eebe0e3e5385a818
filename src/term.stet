// What the user declares about each input.
import ./dataset { Dataset }
import ./features { Features, Groups }
import ./modes { Modes }
import ./problem { Problem }
import ./score { Shape }
import ./span { Span }
import ./spline { Basis, most_segments }

const default_segments = 24

// With fewer, a cycle's peak couldn't move to where the data has it.
const fewest_cyclic_segments = 3

type Kind = smooth(segments: Int) | straight | cyclic(period: F64, segments: Int) | categorical

pub type Term { pub readonly input: Text, pub readonly by_column: Text? = none, kind: Kind }

// A number whose effect may be absent, straight or curved. A curve has at most this many cubic
// segments, which limits how fine its detail can be. How smooth it is gets chosen from the data.
pub fn Term.smooth(input: Str, segments: Int = default_segments) -> Term {
  Term { input, kind: :smooth(segments) }
}

// A number whose effect may be absent or straight.
pub fn Term.straight(input: Str) -> Term { Term { input, kind: :straight } }

// A number that comes round again after each period, such as an hour or a compass bearing. Its
// effect is absent or curved, since no sloping line joins itself.
pub fn Term.cyclic(input: Str, period: F64, segments: Int = default_segments) -> Term {
  Term { input, kind: :cyclic(period, segments) }
}

// A category, such as a weekday. Its effect is absent, or is an amount for each category.
pub fn Term.categorical(input: Str) -> Term { Term { input, kind: :categorical } }

// Lets a smooth, straight or cyclic term have an effect for each category of this column, if that
// scores better than one shared effect. The column needs a categorical term too, which carries the
// differences in level.
pub fn Term.by(self, column: Str) -> Term { Term { ..self, by_column: Text(column) } }

// Fails unless the column that a term is by, if any, has a categorical term among these.
pub fn check_by_column(term: Term, terms: [Term], dataset: Dataset) fails Problem {
  claim succeeds == has_sound_by_column(term, terms, dataset)

  column = term.by_column else return
  if term.kind is :categorical { fail :categorical_by(term.input, column) }

  // Adding a term wouldn't help a column that's missing, or that holds numbers.
  _ = dataset.categories(column)
  if not terms.any(other => other.input == column and other.kind is :categorical) {
    fail :no_categorical_term(term.input, column)
  }
}

pub spec fn has_sound_by_column(term: Term, terms: [Term], dataset: Dataset) -> Bool {
  column = term.by_column else return true
  term.kind is not :categorical
    and dataset.categories(column) returns _
    and any other in terms { other.input == column and other.kind is :categorical }
}

pub fn may_curve(term: Term) -> Bool { term.kind is :smooth(_) | :cyclic(_, _) }

pub fn features_of(term: Term, dataset: Dataset) -> Features fails Problem {
  require dataset.row_count > 0

  claim if succeeds { suits(result, term, dataset) }
  claim if fails :too_many_segments(_, _) { is_too_fine(term, dataset) }

  match term.kind {
    :smooth(segments) => {
      if segments < 1 { fail :too_few_segments(term.input, 1) }
      open_spline(term.input, dataset, segments)
    }
    :straight => open_spline(term.input, dataset, 1)
    :cyclic(period, segments) => {
      if not (period.is_finite() and period > 0.0) { fail :bad_period(term.input) }
      if segments < fewest_cyclic_segments {
        fail :too_few_segments(term.input, fewest_cyclic_segments)
      }

      if segments > most_segments { fail :too_many_segments(term.input, most_segments) }
      :spline(Modes(Basis.cyclic(period, segments), dataset.numbers(term.input)))
    }
    :categorical => :groups(Groups(dataset.categories(term.input)))
  }
}

fn open_spline(input: Str, dataset: Dataset, segments: Int) -> Features fails Problem {
  values = dataset.numbers(input)
  span = Span.around(values) else fail :overflow(input)
  basis = Basis.at_quantiles(values, span, segments)

  // A column with few distinct values gets few segments, however many are asked for.
  if basis.segment_count() > most_segments { fail :too_many_segments(input, most_segments) }
  :spline(Modes(basis, values))
}

// The term's curve would have more segments than docs/limits.md allows. The number is written out,
// so that lowering the code's limit breaks the proof.
spec fn is_too_fine(term: Term, dataset: Dataset) -> Bool {
  match term.kind {
    :smooth(segments) => segments > 2000
      and dataset.numbers(term.input) returns xs
      and not xs.is_empty()
      and Span.around(xs) is some(span)
      and Basis.at_quantiles(xs, span, segments).segment_count() > 2000
    :cyclic(_, segments) => segments > 2000
    :straight | :categorical => false
  }
}

pub spec fn suits(features: Features, term: Term, dataset: Dataset) -> Bool {
  match features {
    :spline(modes) => dataset.numbers(term.input) returns xs
      and has_range(term, modes.basis.span, xs)
      and allows_basis(term, modes.basis)
    :groups(groups) => has_categories(term, groups.names, dataset)
    :local(_) => false
  }
}

// A numeric term runs from its column's smallest value to its largest, or over one period.
pub spec fn has_range(term: Term, span: Span, values: [F64]) -> Bool {
  match term.kind {
    :smooth(_) | :straight => span.is_range_of(values)
    :cyclic(period, _) => span.low == 0.0 and span.high == period
    :categorical => false
  }
}

pub spec fn wraps(term: Term) -> Bool { term.kind is :cyclic(_, _) }

pub spec fn allows_basis(term: Term, basis: Basis) -> Bool {
  match term.kind {
    :smooth(segments) => not basis.is_cyclic and basis.segment_count() <= segments
    :straight => not basis.is_cyclic
    :cyclic(_, segments) => basis.is_cyclic and basis.segment_count() == segments
    :categorical => false
  }
}

pub spec fn has_categories(term: Term, names: [Text], dataset: Dataset) -> Bool {
  term.kind is :categorical
    and dataset.categories(term.input) returns column
    and every category: Text { names.has(category) == column.has(category) }
}

// The table of terms in README.md.
pub spec fn allows_shape(term: Term, shape: Shape) -> Bool {
  if shape == :split {
    return term.by_column is not none and term.kind is not :categorical
  }

  match term.kind {
    :smooth(_) => shape is :absent | :straight | :curved
    :straight => shape is :absent | :straight
    :cyclic(_, _) => shape is :absent | :curved
    :categorical => shape is :absent | :categorical
  }
}
