// Keys for tests to press. Each walk whose name begins with `to_` is from the start of island 3.
import random

pub const up = "\x1b[A"
pub const down = "\x1b[B"
pub const left = "\x1b[D"
pub const right = "\x1b[C"
pub const escape = "\x1b"

pub fn any_arrow(edit rng: random.Rng) -> Str {
  rng.choice(["h", "j", "k", "l"]) else panic("four")
}

// Steps east and west by turns. From the west shore of island 3, each step takes 20 minutes.
pub fn pacing(steps: Size) -> Text { "lh".repeat(steps).first_bytes(steps) }

pub const long_walk = "kkklllllllllllllllljjjjjhhhhhhhhhhhhhhhh"

pub const to_sandwort = "l\rk"  // at V9, in 1965

pub const to_sandwort_cleanly = "l\rck"  // the same, having cleaned her boots

pub const to_wild_moss = "\rcllllllkl"  // at K9, in 1965

// She carries moss from K9 to I9 in 1965, and comes back to it in 1966.
pub const to_her_moss = "\rcllllllklhh\ry\rclllllk"

// She drops a seed of plantain on F10 in 1965, and comes back to it in 1966.
pub const to_her_plantain = "\rll\ry\rll"
