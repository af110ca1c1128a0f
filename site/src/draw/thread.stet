// Draws the track of the moth in the spotlight as a white thread, with a bead for each whiff and a
// ring around the moth.
import gpu
import graphics { RenderPass }
import shading { Quad, Rgb, Vec2, rgb, smoothstep }
import ../spotlight { Mark, longest_track }
import ../street { tick_seconds }
import ./colors
import ./shapes

const silk = rgb(0.75, 0.75, 0.9)
const ring_radius: F32 = 2.3

data Segment { from: Vec2, to: Vec2, radius: F32, color: Rgb, alpha: F32 }

pub fn draw(edit pass: RenderPass, track: [Mark], lag: F32) {
  if track.size < 2 { return }
  var segments = List.filled_by(track.size - 1, k => segment(track, k))

  // The last segment only goes as far as the moth has got.
  edit newest = segments[track.size - 2]
  moth_at = newest.to.mix(newest.from, lag / tick_seconds)
  newest.to = moth_at

  pass.draw_quads(
    gpu.Buffer.of(segments),
    :max,
    piece => Quad.stroke(piece.from, piece.to + 1e-3, piece.radius),
    (pixel, piece) => {
      distance = shapes.line(pixel.position_2d(), piece.from, piece.to)
      piece.color.opaque() * (piece.alpha * smoothstep(piece.radius, piece.radius - 0.18, distance))
    },
  )
  pass.draw_quads(
    gpu.Buffer.of([moth_at]),
    :add,
    center => Quad.square(center, ring_radius + 0.3),
    (pixel, center) => {
      distance = (pixel.position_2d() - center).length()
      silk.with_alpha(
        smoothstep(0.18, 0, (distance - ring_radius).abs()) + smoothstep(0.6, 0.2, distance)
      )
    },
  )
}

fn segment(track: [Mark], k: Int) -> Segment {
  (from, to) = (track[k], track[k + 1])
  alpha = smoothstep(F32(longest_track), F32(longest_track) / 2, F32(track.size - k))
  if to.whiff is some(scent) and from.whiff != scent {
    return Segment {
      from: from.at,
      to: to.at,
      radius: 0.45,
      color: colors.of_surge(scent) * 1.3,
      alpha,
    }
  }

  Segment { from: from.at, to: to.at, radius: 0.22, color: silk, alpha }
}
