// Finds throttle settings that stop the spin, and keep as much forward thrust as they can.
import math { pi }
import vectors { vec3 }
import ./flight { Craft, Motion, Throttle, full_throttle, max_slide, max_spin }
import ./mesh { Vec }
import ./simplex { Band }

// Settings that keep less of the thrust than this aren't worth suggesting.
const least_share = 0.01

// If no settings fly straight, ones that stop the spin may slide this far off the nose.
const widest_slide = pi / 4.0

// How much of the limits on spin and slide the solver may use. `most` leaves room for rounding.
data Leeway { spin: F64, slide: F64 }

const most = Leeway { spin: 0.995, slide: 0.995 }
const almost_none = 0.001

// Rounds a setting from 0 to 1 to a multiple of `step`. The solver's rounding can leave it a hair
// outside that range.
fn throttle_near(setting: F64, step: Throttle) -> Throttle {
  require step > 0
  claim never panics

  steps = (setting * F64(full_throttle) / F64(step)).round().to_int_clamped(0, full_throttle / step)
  steps * step
}

fn is_acceptable(craft: Craft, throttles: [Throttle], slide_limit: F64) -> Bool {
  motion = craft.motion(throttles)
  craft.is_steady(motion)
    and craft.slide(motion) <= slide_limit
    and craft.thrust_share(motion) >= least_share
}

// The directions along which the solver holds the spin, and the push, within their limits.
data Fence { spins: List<Vec>, slides: List<Vec> }

fn Fence.around(nose: Vec) -> Fence {
  across = nose.unit_perpendicular() else panic("the nose is a unit vector")
  axes: List<Vec> = [vec3(1.0, 0.0, 0.0), vec3(0.0, 1.0, 0.0), vec3(0.0, 0.0, 1.0)]
  Fence { spins: axes, slides: [across, nose.cross(across)] }
}

// The limits are round, and a fence has corners. A few more directions nearly always cut off those
// that matter.
const most_directions = 40

// Returns the settings from 0 to 1 with the most thrust, within the limits for this share of it.
fn propose(
  craft: Craft,
  slide_limit: F64,
  leeway: Leeway,
  share: F64,
  edit fence: Fence,
) -> List<F64> {
  (spin_room, slide_room) = (max_spin * share, slide_limit.tan() * craft.full_thrust * share)

  // A small price on steering engines keeps them from firing against each other for nothing.
  gains = craft.effects.map(
    one => one.force.dot(craft.nose) - 1e-4 * one.force.cross(craft.nose).length()
  )

  loop {
    spin_bands = fence.spins.map(axis => {
      Band { weights: craft.effects.map(one => one.spin.dot(axis)), width: spin_room * leeway.spin }
    })

    slide_bands = fence.slides.map(side => {
      width = slide_room * leeway.slide
      Band { weights: craft.effects.map(one => one.force.dot(side)), width }
    })

    settings = simplex.maximize(gains, spin_bands + slide_bands)
    if fence.spins.size + fence.slides.size == most_directions { return settings }
    Motion { force, spin } = motion_at(craft, settings)
    sideways = force - craft.nose * force.dot(craft.nose)
    if spin.length() > spin_room {
      fence.spins.push(spin / spin.length())
    } else if sideways.length() > slide_room {
      fence.slides.push(sideways / sideways.length())
    } else {
      return settings
    }
  }
}

fn motion_at(craft: Craft, settings: [F64]) -> Motion {
  craft.motion(settings.map(setting => throttle_near(setting, 1)))
}

// What's allowed shrinks with the thrust, which isn't known until there's an answer. So each round
// assumes the thrust that the one before it found.
fn search(craft: Craft, slide_limit: F64, leeway: Leeway) -> List<Throttle>? {
  claim if result is some(throttles) { is_acceptable(craft, throttles, slide_limit) }

  var assumed_share = 1.0, fence = Fence.around(craft.nose)
  while assumed_share >= least_share {
    settings = propose(craft, slide_limit, leeway, assumed_share, edit fence)

    // The limits grow with the thrust, so the strongest setting may as well be full power.
    strongest = settings.max() else 1.0
    for digits in 4..=12 {  // Shorter numbers are easier to type.
      step = full_throttle / 10.pow(digits)
      throttles = settings.map(setting => throttle_near(setting / strongest, step))
      if is_acceptable(craft, throttles, slide_limit) { return throttles }
    }

    share = craft.thrust_share(motion_at(craft, settings))
    assumed_share = min(share, 0.9 * assumed_share)
  }

  none
}

// The optimum uses up whatever spin it's allowed. So this prefers settings that were allowed almost
// none, unless those cost real thrust, as when the engines are all a hair out of line.
fn best_within(craft: Craft, slide_limit: F64, preferred: Leeway) -> List<Throttle>? {
  claim if result is some(throttles) { is_acceptable(craft, throttles, slide_limit) }

  exact = search(craft, slide_limit, preferred)
  loose = search(craft, slide_limit, most) else return exact
  loose_share = craft.thrust_share(craft.motion(loose))
  if exact is some(throttles)
      and craft.thrust_share(craft.motion(throttles)) >= 0.95 * loose_share {
    return throttles
  }

  loose
}

// Returns a throttle for each engine. They fly straight if any that it finds do, and otherwise they
// just stop the spin.
pub fn suggest(craft: Craft) -> List<Throttle>? {
  claim if result is some(throttles) { throttles.size == craft.thrusters.size }
  claim if result is some(throttles) {
    every throttle in throttles { 0 <= throttle <= 1_000_000_000_000 }
  }

  claim if result is some(throttles) { craft.is_steady(craft.motion(throttles)) }

  straight = best_within(craft, max_slide, Leeway { spin: almost_none, slide: almost_none })
  straight else best_within(craft, widest_slide, Leeway { ..most, spin: almost_none })
}
