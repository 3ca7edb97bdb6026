// Writes numbers and shapes as SVG wants them.
import ../geometry { Point }

// A tenth of a metre is finer than anything that can be seen. A tiny negative number rounds to -0,
// and adding 0 turns that into 0, which is printed without a sign.
pub fn number(value: F64, places: Int = 1) -> Text { "{value.round_to(places) + 0.0}" }

pub fn pair(at: Point) -> Text { "{number(at.x)} {number(at.y)}" }

pub fn line(points: [Point]) -> Text { "M" + points.map(at => pair(at)).join(" ") }

pub fn shape(points: [Point]) -> Text { line(points) + "Z" }

expect shape([geometry.point(1.26, -0.01), geometry.point(30.0, -4.5)]) == "M1.3 0 30 -4.5Z"
