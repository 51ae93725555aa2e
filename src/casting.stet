// Counts the faces that rays pass through on their way out of a surface.
import masks
import vectors { vec2, vec3 }
import ./fans { Shadow, winding }
import ./mesh { Bounds, Vec, greater, lesser }
import ./point_store { row_size }
import ./strip_list { Strip }
import ./surfaces { Surface, bundle_size }

// Where a point is seen from along the rays. They're slanted, because models line up with the axes.
pub inline fn shadow_of(point: Vec) -> Shadow {
  vec2(point.x + 0.3719 * point.z, point.y + 0.6133 * point.z)
}

// `depth` is how many surfaces the ray leaves, less those it enters. It ignores those of `piece`.
// Once it's cast, `index` says where it was in the list that was given.
pub data Ray { start: Vec, shadow: Shadow, piece: u32?, index: u32 = 0, depth: i32 = 0 }

pub fn Ray.new(start: Vec, piece: u32?) -> Ray { Ray { start, shadow: shadow_of(start), piece } }

inline fn Ray.cross(edit self, corners: [Vec; 3], shadows: [Shadow; 3]) {
  (a, b, c) = (shadows[0] - @shadow, shadows[1] - @shadow, shadows[2] - @shadow)
  facing = winding(a, b) + winding(b, c) + winding(c, a)
  if facing == 0 { return }
  ahead = (corners[1] - corners[0]).cross(corners[2] - corners[0]).dot(corners[0] - @start)
  if (ahead > 0.0) == (facing > 0) { @depth += i32(facing) }
}

// Arranges the rays as a k-d tree, with each split at the middle, so that thousands of cavities
// don't each have to be tried against every triangle.
fn arrange(edit rays: [Ray], axis: Int) {
  if rays.size <= 1 { return }
  rays.sort_by(ray => ray.shadow.component(axis))
  middle = rays.size / 2
  arrange(edit rays[..middle], 1 - axis)
  arrange(edit rays[middle + 1..], 1 - axis)
}

// A triangle as the rays see it. `low` and `high` bound its shadows.
data Target { corners: [Vec; 3], shadows: [Shadow; 3], low: Shadow, high: Shadow, piece: u32 }

inline fn target_in(surface: Surface, strip: Strip, index: Size, piece: u32) -> Target {
  corners = surface.corners(strip.triangle(index))
  (a, b, c) = (shadow_of(corners[0]), shadow_of(corners[1]), shadow_of(corners[2]))
  low = vec2(lesser(lesser(a.x, b.x), c.x), lesser(lesser(a.y, b.y), c.y))
  high = vec2(greater(greater(a.x, b.x), c.x), greater(greater(a.y, b.y), c.y))
  Target { corners, shadows: [a, b, c], low, high, piece }
}

fn cross_all(edit rays: [Ray], axis: Int, target: Target) {
  // For a few rays, it's quicker to try them all than to choose.
  if rays.size <= 16 {
    for edit ray in rays { _ = ray.try_target(target) }
    return
  }

  middle = rays.size / 2
  split = rays[middle].shadow.component(axis)
  reaches_below = target.low.component(axis) <= split
  reaches_above = target.high.component(axis) >= split
  if reaches_below and reaches_above { _ = rays[middle].try_target(target) }
  if reaches_below { cross_all(edit rays[..middle], 1 - axis, target) }
  if reaches_above { cross_all(edit rays[middle + 1..], 1 - axis, target) }
}

// `labels` has the piece of each triangle, or is empty if they're all in piece 0.
pub inline fn label_of(labels: [u32], triangle: Int) -> u32 {
  if labels.is_empty() { 0 } else { labels[triangle] }
}

simd fn cast_by_tree(edit rays: [Ray], surface: Surface, labels: [u32]) {
  arrange(edit rays, 0)
  var done = 0
  for strip in surface.strips {
    for index in 0..Int(strip.triangle_count) {
      cross_all(edit rays, 0, target_in(surface, strip, index, label_of(labels, done + index)))
    }

    done += strip.triangle_count
  }
}

// A few rays are cast faster through a sieve. It works on shadows that are rounded to F32s, which
// keeps them in order, so a ray that's within a triangle's bounds is never missed.
const sieve_size = 256
const band_count = 128

type Rough = vectors.Vec2<F32>
type RaySet = [u64; sieve_size / 64]

// Divides one axis into bands. `before` has the rays that are in the bands before each.
type Bands { start: F32, scale: F32, before: [RaySet; band_count + 1] }

inline fn Bands.band_of(self, along: F32) -> Int {
  ((along - @start) * @scale).to_int_clamped(0, band_count - 1)
}

fn Bands.of(places: [F32]) -> Bands {
  (start, end) = (places.min() else 0.0, places.max() else 0.0)
  scale = (F32(band_count) / (end - start)).clamp(1e-30, 1e30)
  var bands = Bands { start, scale, before: [[0; sieve_size / 64]; band_count + 1] }
  for ray, along in places {
    bands.before[bands.band_of(along) + 1][ray / 64] |= u64(1) << (ray % 64)
  }

  for band in 0..band_count {
    for word in 0..sieve_size / 64 { bands.before[band + 1][word] |= bands.before[band][word] }
  }

  bands
}

// Shadows are measured from `base`, so that a part that's far from the origin keeps its digits.
type Sieve { base: Shadow, places: List<Rough>, across: Bands, up: Bands }

inline fn rough(shadow: Shadow, base: Shadow) -> Rough { (shadow - base).to_f32() }

// Returns none if the rays are too far apart for F32s.
fn Sieve.of(rays: [Ray]) -> Sieve? {
  base = rays[0].shadow
  places = rays.map(ray => rough(ray.shadow, base))
  if not places.all(place => place.is_finite()) { return none }
  (across, up) = (Bands.of(places.map(place => place.x)), Bands.of(places.map(place => place.y)))
  Sieve { base, places, across, up }
}

// Returns all the rays within these bounds, and some that are near them.
inline fn Sieve.near(self, low: Rough, high: Rough) -> RaySet {
  (left, right) = (@across.band_of(low.x), @across.band_of(high.x) + 1)
  (bottom, top) = (@up.band_of(low.y), @up.band_of(high.y) + 1)
  var near: RaySet = [0; sieve_size / 64]
  for k in 0..sieve_size / 64 {
    near[k] = (@across.before[right][k] ^ @across.before[left][k])
      & (@up.before[top][k] ^ @up.before[bottom][k])
  }

  near
}

inline fn Sieve.misses(self, bounds: Bounds) -> Bool {
  near = @near(rough(shadow_of(bounds.low), @base), rough(shadow_of(bounds.high), @base))
  near.all(word => word == 0)
}

inline fn Sieve.each_near(self, low: Rough, high: Rough, visit: fn(Int)) {
  var near = @near(low, high), words: u64 = 0
  for k in 0..sieve_size / 64 {
    words |= if near[k] != 0 { u64(1) << k } else { 0 }
  }

  while words != 0 {
    word = masks.first_set_bit(words)
    visit(64 * word + masks.first_set_bit(near[word]))
    near[word] = masks.clear_first_set_bit(near[word])
    words &= words - u64(near[word] == 0)
  }
}

// Returns false if the ray is outside the target's bounds.
inline fn Ray.try_target(edit self, target: Target) -> Bool {
  is_within = (target.low.x <= @shadow.x)
    & (@shadow.x <= target.high.x)
    & (target.low.y <= @shadow.y)
    & (@shadow.y <= target.high.y)
  if is_within and @piece != some(target.piece) { @cross(target.corners, target.shadows) }
  is_within
}

// This many quads of a strip are sifted at once.
const window = 32

// The shadows of a rail's points. The last is repeated, to fill the last window.
type RailShadows { rail: (u32, Size) = (0, 0), x: List<F32> = [], y: List<F32> = [] }

simd fn RailShadows.load(edit self, surface: Surface, first: u32, count: Size, base: Shadow) {
  if replace(edit @rail, (first, count)) == (first, count) { return }
  @x.grow_to(count + window, 0.0)
  @y.grow_to(count + window, 0.0)
  edit across = @x[..count + window]
  edit up = @y[..count + window]
  surface.points.each_row(first, count, (at, x, y, z) => {
    edit row_across = across[at..at + row_size]
    edit row_up = up[at..at + row_size]
    for k in 0..row_size {
      place = rough(shadow_of(vec3(x[k], y[k], z[k])), base)
      (row_across[k], row_up[k]) = (place.x, place.y)
    }
  })

  last = vec2(across[count - 1], up[count - 1])
  for k in 0..window { (across[count + k], up[count + k]) = (last.x, last.y) }
}

type Window = [F32; window]

// Along one axis, returns the least or the most of each quad, and of them all.
inline fn extremes(one: [F32], other: [F32], pick: fn(F32, F32) -> F32) -> (Window, F32) {
  require one.size == window + 1, other.size == window + 1

  var quads: Window = [0.0; window], eight = [F32(0); 8], four = [F32(0); 4]
  for k in 0..window {
    quads[k] = pick(pick(one[k], one[k + 1]), pick(other[k], other[k + 1]))
  }

  for k in 0..8 {
    eight[k] = pick(pick(quads[k], quads[k + 8]), pick(quads[k + 16], quads[k + 24]))
  }

  for k in 0..4 { four[k] = pick(eight[k], eight[k + 4]) }
  (quads, pick(pick(four[0], four[1]), pick(four[2], four[3])))
}

// Lists each ray with each quad between the rails whose bounds it's within.
simd fn Sieve.sift(self, one: RailShadows, other: RailShadows, edit hits: List<(Int, Int)>) {
  quad_count = one.rail.1 - 1
  for at in 0..quad_count by window {
    end = at + window + 1
    (left, leftmost) = extremes(one.x[at..end], other.x[at..end], lesser)
    (right, rightmost) = extremes(one.x[at..end], other.x[at..end], greater)
    (bottom, lowest) = extremes(one.y[at..end], other.y[at..end], lesser)
    (top, highest) = extremes(one.y[at..end], other.y[at..end], greater)
    @each_near(vec2(leftmost, lowest), vec2(rightmost, highest), ray => {
      Rough { x, y } = @places[ray]
      var quads = u64(
        masks.bitmask_x32(k => (left[k] <= x) & (x <= right[k]) & (bottom[k] <= y) & (y <= top[k]))
      )
      while quads != 0 {
        quad = at + masks.first_set_bit(quads)
        if quad < quad_count { hits.push((ray, quad)) }
        quads = masks.clear_first_set_bit(quads)
      }
    })
  }
}

// Gives up and returns false if the rays are so bunched that the sieve lets too many through.
simd fn cast_by_sieve(edit rays: [Ray], surface: Surface, labels: [u32]) -> Bool {
  sieve = Sieve.of(rays) else return false
  var one = RailShadows {}, other = RailShadows {}, hits = List<(Int, Int)>(), done = 0, wasted = 0
  var is_clear = false
  for position, strip in surface.strips {
    if position % bundle_size == 0 {
      is_clear = sieve.misses(surface.bundles[position / bundle_size])
    }

    if is_clear {
      done += strip.triangle_count
      continue
    }

    if strip.is_long() {
      // A strip usually shares a rail with the one before it.
      (rails, count) = (strip.rails(), strip.quad_count() + 1)
      swap(edit one, edit other)
      one.load(surface, rails.up, count, sieve.base)
      other.load(surface, rails.down, count, sieve.base)
      hits.clear()
      sieve.sift(one, other, edit hits)
      for (ray, quad) in hits {
        for index in 2 * quad..2 * quad + 2 {
          target = target_in(surface, strip, index, label_of(labels, done + index))
          wasted += Int(not rays[ray].try_target(target))
        }
      }
    } else {
      for index in 0..Int(strip.triangle_count) {
        target = target_in(surface, strip, index, label_of(labels, done + index))
        sieve.each_near(rough(target.low, sieve.base), rough(target.high, sieve.base), ray => {
          wasted += Int(not rays[ray].try_target(target))
        })
      }
    }

    done += strip.triangle_count
    if wasted > 8 * surface.triangle_count + 64 * sieve_size { return false }
  }

  true
}

// Past this many rays, one pass with the tree beats a pass for each sieveful.
const most_to_sift = 4 * sieve_size

fn numbered(rays: [Ray]) -> List<Ray> {
  List.filled_by(rays.size, index => Ray { ..rays[index], index: u32(index) })
}

// Casts the rays, and returns those whose depth `is_wrong`. They come in the tree's order, however
// they were cast.
pub fn find_wrong(
  rays: [Ray],
  surface: Surface,
  labels: [u32],
  is_wrong: fn(Ray) -> Bool,
) -> List<Ray> {
  var cast = numbered(rays), is_sifted = rays.size <= most_to_sift
  for first in 0..rays.size by sieve_size {
    is_sifted =
      is_sifted and cast_by_sieve(edit cast[first..].first_items(sieve_size), surface, labels)
  }

  if not is_sifted {
    cast = numbered(rays)
    cast_by_tree(edit cast, surface, labels)
  } else if cast.any(is_wrong) {
    arrange(edit cast, 0)
  }

  cast.filter(is_wrong)
}
