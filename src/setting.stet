// The amounts of flexibility that a term can be given.
import math
import ./features { Features, Local }
import ./score { Shape }

// Even the loosest curve is smoothed a little, or it could swing wildly where there are no rows.
const least_stiffness = 1e-4

// The stiffness doubles until a curve has less freedom to bend than this, or until it's so great
// that any roughness it leaves is rounding.
const least_bending = 0.25
const doublings = 64

pub data Setting {
  shape: Shape,
  // The share of each feature's projection that's kept. Features past the end aren't used.
  shrinkage: List<F64>,
  // Effective degrees of freedom, which is the trace of the centered smoother.
  freedom: F64,
}

// How much of a target's sum of squares this setting explains, given the target's projection.
pub fn Setting.gain(self, projection: [F64]) -> F64 {
  used = projection[..@shrinkage.size]
  math.sum_of_pairs(used, @shrinkage, (x, share) => x * x * share * (2.0 - share))
}

// An index into a component's settings. They run from absent, through the line or the categorical
// one, to the curves from stiffest to loosest, and end with the split. Only absent is always there.
pub type Choice = Int

pub const absent_choice: Choice = 0

// The least flexible setting that draws anything, if the component has one.
pub const stiffest_choice: Choice = 1

// Returns them in the order of their choices.
pub fn settings_for(features: Features, may_curve: Bool) -> List<Setting> {
  claim result.get(absent_choice)?.shape == :absent
  claim every setting in result { suits_features(features, may_curve, setting.shape) }

  var settings: List<Setting> = [Setting { shape: :absent, shrinkage: [], freedom: 0.0 }]
  count = features.count()
  match features {
    :groups(_) => if count > 1 {
      shrinkage = List.filled(count, 1.0)
      settings.push(Setting { shape: :categorical, shrinkage, freedom: F64(count - 1) })
    }
    :spline(modes) | :local(Local { modes, .. }) => {
      has_line = count > 0 and not modes.basis.is_cyclic
      if has_line {
        settings.push(Setting { shape: :straight, shrinkage: [1.0], freedom: 1.0 })
      }

      if may_curve { settings.append(curved_settings(modes.roughness, has_line)) }
    }
  }

  settings
}

// A term that may be split has this after its other settings. Its categories do the drawing.
pub const split_setting = Setting { shape: :split, shrinkage: [], freedom: 0.0 }

fn curved_settings(roughness: [F64], has_line: Bool) -> List<Setting> {
  claim every setting in result { setting.shape == :curved }

  var settings = List<Setting>()
  for doubling in reverse 0..doublings {
    stiffness = least_stiffness.ldexp(doubling)
    shrinkage = roughness.map(rough => 1.0 / (1.0 + stiffness * rough))
    freedom = math.sum(shrinkage)
    bending = if has_line { freedom - 1.0 } else { freedom }
    if bending >= least_bending {
      settings.push(Setting { shape: :curved, shrinkage, freedom })
    }
  }

  settings
}

pub spec fn suits_features(features: Features, may_curve: Bool, shape: Shape) -> Bool {
  match (shape, features) {
    (:absent, _) | (:categorical, :groups(_)) => true
    (:straight, :spline(modes) | :local(Local { modes, .. })) => not modes.basis.is_cyclic
    (:curved, :spline(_) | :local(_)) => may_curve
    else => false
  }
}
