// The oldest rider's crown, and the sparks of those who win.
import gpu
import graphics { RenderPass }
import shading { Quad, Rgb, Rgba, Vec2, abs, black, direction, fract, mix, random, saturate, vec2 }
import ./leg { Leg }
import ./paint { Instant, brass, coat, glow, gold, lamplight, shine }

const sparks_in_a_burst = 14
const sparks_of_gold = 60
pub const beats_of_sparks: F32 = 3
const beats_of_flight: F32 = 2.3

// A spark flies from `from` for the length of `flight`. It's `age` beats since its rider's last leg
// began.
pub data Spark { from: Vec2, flight: Vec2, color: Rgb, radius: F32 = 0.2, age: F32 = 0 }

pub fn burst(winner: Leg) -> List<Spark> {
  List.filled_by(sparks_in_a_burst, k => Spark {
    from: winner.at,
    flight: direction(winner.quirk * 40 + F32(k) * 2.4) * mix(0.9, 1.9, random(k)),
    color: if k % 2 == 0 { lamplight } else { winner.livery },
  })
}

// This is thrown as the winner's leg ends, since it may gain the pass or lose it until then. So its
// sparks are old enough to fly at once. They go far, to get clear of a whirlpool.
pub fn burst_of_gold(winner: Leg) -> List<Spark> {
  List.filled_by(sparks_of_gold, k => Spark {
    from: winner.at,
    flight: direction(F32(k) * 2.4) * mix(2, 5.5, random(k)),
    color: gold,
    radius: 0.7,
    age: beats_of_sparks - beats_of_flight,
  })
}

pub fn draw_sparks(edit pass: RenderPass, sparks: [Spark], now: Instant) {
  pass.draw_quads(
    gpu.Buffer.of(sparks),
    :add,
    spark => Quad.square(spark.from + spark.flight * (1 - spark.left(now).powi(3)), spark.radius),
    (pixel, spark) => {
      (at, left) = ((pixel.uv * 2 - 1).abs(), spark.left(now))
      star = saturate(1 - at.length()) * glow(at.x * at.y, 0.04)
      (spark.color * 3).with_alpha(star * left * saturate((1 - left) * 10))
    },
  )
}

// How much of its life the spark has left, from 1 to 0.
fn Spark.left(self, now: Instant) -> F32 {
  saturate((beats_of_sparks - @age - now.phase) / beats_of_flight)
}

pub fn draw_crown(edit pass: RenderPass, eldest: Leg, now: Instant) {
  pass.draw_quads(
    gpu.Buffer.of([eldest]),
    :premultiplied,
    leg => Quad.square(leg.place(now.phase) - vec2(0, 0.27), 0.5),
    (pixel, _) => crown(pixel.uv - 0.5, now),
  )
}

fn crown(at: Vec2, now: Instant) -> Rgba {
  points = 0.01 - abs(fract(at.x / 0.17) - 0.5) * 0.3
  outside = max(max(abs(at.x) - 0.16 + at.y * 0.2, at.y - 0.11), (points - at.y) * 0.6)
  outline = coat(shine(lamplight * glow(at.length(), 0.2)), black, now.cover(outside - 0.035))
  coat(outline, brass * 2.2, now.cover(outside))
}
