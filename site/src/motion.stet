// How a body moves through each act. The player, the seal and the pigeons all use these poses.
import math { pi, tau }
import ./layout { mix }
import ./moves { Move }

pub type Act = rest | move(Move) | ta_da | walk_back

pub data Pose {
  // Steps to the right of where the performer began.
  place: F64 = 0.0,
  // Radians through a spin.
  turn: F64 = 0.0,
  // This swings between -1 and 1 while walking.
  stride: F64 = 0.0,
  // The rest go from 0, when standing easy, to 1.
  bend: F64 = 0.0,
  jump: F64 = 0.0,
  arms: F64 = 0.0,
  ball_lift: F64 = 0.0,
}

// An act that's under way or over. Times are in seconds.
pub data Motion { act: Act = :rest, from: Int = 0, started: F64 = 0.0, duration: F64 = 1.0 }

// Where the act leaves the performer.
pub fn Motion.to(self) -> Int {
  match @act {
    :move(:left) => @from - 1
    :move(:right) => @from + 1
    :walk_back => 0
    else => @from
  }
}

pub fn Motion.then(self, act: Act, started: F64, duration: F64) -> Motion {
  Motion { act, from: @to(), started, duration }
}

pub fn Motion.pose(self, now: F64) -> Pose {
  share = ((now - @started) / @duration).clamp(0.0, 1.0)
  place = mix(F64(@from), F64(@to()), eased(share))
  swell = (share * pi).sin()
  held = eased(min(1.0, 1.4 * swell))
  match @act {
    :rest => Pose { place }
    :move(:left) | :move(:right) => Pose {
      place,
      stride: swell,
      jump: 0.3 * swell,
      arms: 0.25 * swell,
    }
    :move(:spin) => Pose { place, turn: tau * eased(share), jump: 0.2 * swell, arms: 0.6 * held }
    :move(:bow) => Pose { place, bend: held }
    :move(:header) => Pose { place, jump: swell, arms: 0.35 * swell, ball_lift: swell }
    :ta_da => Pose { place, arms: held, stride: 0.5 * held }
    :walk_back => {
      stride = (share * pi * F64(min(@from.abs(), 4))).sin()
      Pose { place, stride, jump: 0.2 * stride.abs() }
    }
  }
}

// Goes from 0 to 1 as `share` does, but starts and stops gently.
pub fn eased(share: F64) -> F64 {
  bounded = share.clamp(0.0, 1.0)
  bounded * bounded * (3.0 - 2.0 * bounded)
}
