// Paints the stone as its rind burns away, which leaves the jade inside a ghost of the boulder.
import ./boulder { Boulder }
import ./colors { Color, Lighting, Paint, cut_colors }
import ./noise { noise }
import ./ray { Ray }
import ./sheet { Sheet }
import ./vector { Vector, ramp, vector }

// How long this point of the rind has left. It's negative once it has gone.
pub fn rind_left(point: Vector, lighting: Lighting, dissolved: F64) -> F64 {
  if dissolved == 1.0 { return -1.0 }
  patches = 0.17 * noise(point * 0.1) + 0.06 * noise(point * 0.4)
  0.55 + patches - point.dot(lighting.up) / 150.0 - 1.1 * dissolved
}

// The rind glows just before it goes.
pub fn smolder(color: Color, left: F64) -> Color {
  color.mix(vector(0.75, 1.0, 0.82), ramp(0.035, 0.0, left))
}

// What's seen along a ray that begins where the rind used to be.
pub fn look_inside(boulder: Boulder, ray: Ray, kerfs: [Sheet], lighting: Lighting) -> Paint {
  jade = look_at_jade(boulder, ray, lighting)
  var seen = jade
  for place, kerf in kerfs {
    distance = ray.crosses(kerf) else continue
    if distance < ray.near - 0.5 or distance > (jade?.distance else ray.far) + 0.5 { continue }
    depth = boulder.depth.at(ray.at(distance))
    if depth < 0.0 { continue }
    alpha = 0.06 + 0.8 * ramp(0.55, 0.3, depth)
    seen = Paint { color: cut_colors[place], alpha, distance: ray.near }.along_with(seen)
  }

  // The ghost is clear where it faces the viewer, and misty at its edges.
  slant = 1.0 - boulder.depth.outward(ray.at(ray.near)).dot(lighting.eye).abs()
  alpha = 0.025 + 0.3 * slant * slant * slant
  Paint { color: vector(0.8, 0.9, 0.88), alpha, distance: ray.near }.along_with(seen)
}

fn look_at_jade(boulder: Boulder, ray: Ray, lighting: Lighting) -> Paint? {
  distance = try ray.meets(boulder.jade, stride: 0.8, overshoot: 0.6)
  point = ray.at(distance)
  normal = boulder.jade.outward(point)

  // Light comes through where the jade is thin, and fails to reach its hollows.
  thickness = boulder.jade.at(point - normal * 3.0)
  openness = ramp(1.0, -3.0, boulder.jade.at(point + normal * 3.5))
  nearness = ramp(-35.0, 25.0, point.dot(lighting.eye))
  direct = 0.5 + 0.5 * normal.dot(lighting.lamp)
  body = colors.jade_color(thickness + 2.0 * noise(point * 0.3) - 0.5)
  light = (0.5 + 1.0 * direct * direct) * (0.55 + 0.45 * openness) * (0.55 + 0.55 * nearness)
  shine = 0.45 * max(0.0, normal.dot(lighting.gleam)).powi(48)
  slant = 1.0 - max(0.0, normal.dot(lighting.eye))
  Paint { color: body * light + vector(0.12, 0.3, 0.18) * (slant * slant) + shine, distance }
}
