// The command line.
import cli
import ./assumptions { Assumptions, Depth, Speed, Tolerance }
import ./reading { SpeedRatio }

// Sorts station readings into earthquakes.
pub data Options {
  file: cli.File,         // readings in CSV, or a bulletin to carry on with
  bulletin: cli.File?,    // where to save, unless FILE is a bulletin to save in place
  tolerance: Tolerance?,  // how far from a lane's time a reading may be (1.5)
  vp: Speed?,             // the P wave's speed (6.5)
  vp_vs: SpeedRatio?,     // how many times faster the P wave is than the S wave (1.75)
  depth: Depth?,          // how deep the earthquakes are taken to be (25)
}

pub Options is cli.Cli {
  file as "FILE",
  bulletin as "BULLETIN",
  tolerance as "--tolerance SECONDS",
  vp as "--vp KM_PER_S",
  vp_vs as "--vp-vs RATIO",
  depth as "--depth KM"
}

// An option that isn't given leaves its assumption as it is.
pub fn Options.applied_to(self, assumed: Assumptions) -> Assumptions {
  Assumptions {
    tolerance: @tolerance else assumed.tolerance,
    p_speed: @vp else assumed.p_speed,
    ratio: @vp_vs else assumed.ratio,
    depth: @depth else assumed.depth,
  }
}
