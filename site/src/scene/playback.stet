// Where each bird is while a sortie plays out. The rules have already settled how it ends.
import math { pi }
import ../rules/airfield { Hop }
import ../rules/places { Place }
import ./curves { Curve, arch }
import ./geometry { Point, point, spot }

const dive_seconds = 0.6
const return_seconds = 1.0
const hop_seconds = 1.0

// A flock takes off a little before the one that bumps it lands.
const seconds_between_hops = 0.7

// The last gull of a flock leaves this much later than the first, as a share of the hop.
const straggle = 0.22

pub fn takeoff_time(link: Int) -> F64 { dive_seconds + F64(link) * seconds_between_hops }

pub fn duration(chain: [Hop]) -> F64 { takeoff_time(chain.size - 1) + hop_seconds }

pub data Playback { chain: List<Hop>, seconds: F64 }

pub type Pose = resting(Place) | flying(hop: Hop, share: F64)

// `settled` is where the flock will be when the sortie is over.
pub fn Playback.pose(self, flock: Int, settled: Place) -> Pose {
  link = @chain.find_where(hop => hop.flock == flock) else return :resting(settled)
  share = (@seconds - takeoff_time(link)) / hop_seconds
  if share <= 0.0 { return :resting(@chain[link].from) }
  if share >= 1.0 { return :resting(settled) }
  :flying(@chain[link], share)
}

fn eased(share: F64) -> F64 { (1.0 - (pi * share.clamp(0.0, 1.0)).cos()) / 2.0 }

pub fn flock_position(hop: Hop, share: F64) -> Point {
  arch(spot(hop.from), spot(hop.to)).at(eased(share))
}

// The gulls leave one by one, and the flock spreads out in the air, but not past the picture's
// edge.
pub fn gull_position(hop: Hop, share: F64, gull: Int, stand: Point) -> Point {
  delay = straggle * F64(gull * 5 % 12) / 11.0
  own_share = ((share - delay) / (1.0 - straggle)).clamp(0.0, 1.0)
  spread = (pi * own_share).sin()
  offset = point(stand.x * (1.0 + 0.5 * spread), stand.y * (1.0 + 2.5 * spread))
  flock_position(hop, own_share).plus(offset).in_frame()
}

// The falcon's position and heading, or none once it's back on the glove.
pub fn Playback.falcon(self) -> (Point, F64)? {
  quarry = spot((try @chain.first()).from).plus(point(0, -24))
  if @seconds < dive_seconds {
    return along(arch(geometry.glove, quarry), @seconds / dive_seconds)
  }

  share = (@seconds - dive_seconds) / return_seconds
  if share >= 1.0 { return none }
  way_back = Curve { ..arch(quarry, geometry.glove), climb: quarry.plus(point(260, 110)) }
  along(way_back, share)
}

fn along(line: Curve, share: F64) -> (Point, F64) {
  (line.at(share), line.at(share).degrees_to(line.at(share + 0.01)))
}
