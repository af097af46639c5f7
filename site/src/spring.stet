// A value that chases its target and overshoots a little, as liquid does.

const damping = 13.0

// Longer steps than this would make a spring unstable.
const longest_step = 0.02

pub type Spring { pub readonly value: F64, speed: F64 = 0.0 }

pub fn Spring.new(value: F64 = 0.0) -> Spring { Spring { value } }

// Returns false if it was already at rest on its target. A second is time enough to settle.
pub fn Spring.chase(edit self, target: F64, seconds: F64, stiffness: F64 = 110.0) -> Bool {
  if @value == target and @speed == 0.0 { return false }
  if seconds >= 1.0 or (@value.is_near(target, 0.002) and @speed.abs() < 0.02) {
    self = Spring(target)
    return true
  }

  var remaining = seconds
  while remaining > 0.0 {
    step = min(remaining, longest_step)
    @speed += (stiffness * (target - @value) - damping * @speed) * step
    @value += @speed * step
    remaining -= step
  }

  true
}

test "a spring comes to rest exactly on its target, at any frame rate" {
  rate = each(1, 5, 60, 240)
  var spring = Spring()
  for _ in 0..2 * rate {
    _ = spring.chase(1.0, 1.0 / F64(rate))
    expect 0.0 < spring.value < 1.2
  }

  expect spring.value == 1.0 and not spring.chase(1.0, 0.1)
}
