// Rigid bodies, in kilograms and meters.
import vectors { vec3 }
import extra/space
import ./mesh { Vec }

pub type Matrix = space.Mat3<F64>

// `inertia` is the inertia tensor about `center`, which is the center of mass.
pub data Body { mass: F64, center: Vec, inertia: Matrix }

pub fn Body.point(mass: F64, at: Vec) -> Body {
  Body { mass, center: at, inertia: space.Mat3.from_scale(vec3(0.0, 0.0, 0.0)) }
}

// The inertia of one kilogram at this offset from an axis's origin.
pub fn inertia_of_point(offset: Vec) -> Matrix {
  outer = space.Mat3 { x: offset * offset.x, y: offset * offset.y, z: offset * offset.z }
  space.Mat3.identity<F64>() * offset.length_squared() - outer
}

// The body that two make when they're bolted together, by the parallel axis theorem.
pub fn Body.joined(self, other: Body) -> Body {
  mass = @mass + other.mass
  share = other.mass / mass
  apart = other.center - @center
  inertia = @inertia + other.inertia + inertia_of_point(apart) * (@mass * share)
  Body { mass, center: @center + apart * share, inertia }
}

// The same shape, with its density multiplied by `factor`.
pub fn Body.denser(self, factor: F64) -> Body {
  Body { mass: @mass * factor, center: @center, inertia: @inertia * factor }
}

// The same material, enlarged about the origin and then moved.
pub fn Body.placed(self, scale: F64, offset: Vec) -> Body {
  Body {
    mass: @mass * scale.powi(3),
    center: @center * scale + offset,
    inertia: @inertia * scale.powi(5),
  }
}

// False once a figure has overflowed, or the mass or the inertia has underflowed.
pub fn Body.is_in_range(self) -> Bool {
  moments = @inertia.x.x + @inertia.y.y + @inertia.z.z
  [@mass, moments].all(figure => F64.smallest_normal() <= figure <= F64.max_value())
    and [@center, @inertia.x, @inertia.y, @inertia.z].all(vector => vector.is_finite())
}

// How far the mass is from the center, as a root mean square.
pub fn Body.radius(self) -> F64 {
  (@inertia.x.x + @inertia.y.y + @inertia.z.z).sqrt() / @mass.sqrt() / (2.0).sqrt()
}
