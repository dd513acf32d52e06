// Turns the rules' whole numbers into the picture's units.
import ../rules/space { Point, pixel, scene_width, turn }

pub fn pixels(length: Int) -> F64 { (F64(length) / F64(pixel)).round_to(1) }
pub fn degrees(angle: Int) -> F64 { (F64(angle) * 360.0 / F64(turn)).round_to(2) }

// How far across the picture a position on the pond is.
pub fn across(position: Int) -> F64 { pixels(scene_width / 2 * pixel + position) }

pub fn coordinates(point: Point) -> Text { "{pixels(point.x)} {pixels(point.y)}" }
