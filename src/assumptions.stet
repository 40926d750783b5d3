// What the analyst assumes about the rock, and how closely readings have to agree.
import ./reading { SpeedRatio }

pub type Seconds = Decimal(2)

// An hour is far beyond any use, since it's the longest gap that a reading can have.
pub type Tolerance = Seconds where 0 <= it <= 3600

pub type KmPerSecond = Decimal(2)

// P waves in any rock are well inside this range.
pub type Speed = KmPerSecond where 1 <= it <= 15

// In km. The deepest earthquakes are about 700 km down.
pub type Depth = Int where 0 <= it <= 800

// The defaults suit aftershocks on the fault below Chile's coast.
pub data Assumptions {
  tolerance: Tolerance = 1.5,
  p_speed: Speed = 6.5,
  ratio: SpeedRatio = 1.75,
  depth: Depth = 25,
}

pub fn Tolerance.duration(self) -> Duration { 10ms * @units }
