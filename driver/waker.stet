// Finds the louvers that have something to decide. In most blocks a louver would only add to its
// counts, so it sleeps, and catches up when it's woken.

part proofs/waker

import ./bridge { Drive }
import ./glide { Coast, Pace, Paces, is_short_of }
import ./rows {
  Lane, Mask, Row, adds_exactly, count_of, has, lanes, lanes_where, only, row_of, zeros,
}

// A louver with this coast has to cut the power in time to stop `remaining` ripples further on.
pub data Aim { remaining: Int, coast: Coast }

// What a louver has to be woken for, besides an alarm. Waking it for nothing does no harm.
pub data Standby {
  drive: Drive = :off,
  // How far it may be driven, and how many blocks it may sleep through.
  most_ripples: Int = 0,
  most_blocks: Size = longest_sleep,
  aim: Aim? = none,
  awaits_rest: Bool = false,
}

// Says that a louver may sleep through the block that takes it from `before` blocks to `after`, if
// it has room. A block needn't be counted if the louver isn't waiting for anything.
pub spec fn Standby.lets_sleep(
  self,
  before: Int,
  after: Int,
  is_alarmed: Bool,
  is_settled: Bool,
) -> Bool {
  if @drive is :off and not @awaits_rest { return true }
  0 <= before
    and after == before + 1
    and after <= @most_blocks
    and not is_alarmed
    and not (@awaits_rest and is_settled)
}

// Says that floats can compare its distances with a travel of `moved` ripples, with no rounding.
pub spec fn Standby.is_exact(self, moved: Int) -> Bool {
  moved.abs() < exact_distance
    and @most_ripples.abs() < exact_distance
    and if @aim is some(aim) { aim.remaining.abs() < exact_distance }
}

const exact_distance = 1 << 48

// Says that a louver that has moved this far has neither gone too far nor come to its aim.
pub spec fn Standby.has_room(self, moved: Int, pace: Pace, free_ripples: F64) -> Bool {
  forward = moved * @drive.sign
  (@drive is :off or forward <= @most_ripples)
    and if @aim is some(aim) {
      is_short_of(aim.remaining - forward, aim.coast, pace, free_ripples)
    }
}

// The counter's tallies are floats. Taking them this often keeps them small enough to be exact.
pub const longest_sleep = 1 << 20

// A longer distance is shortened to this, since rounding it to a float might lengthen it.
const longest_distance = 1 << 52

// Holds a Standby for each lane.
pub type Waker {
  sign: Row = zeros,
  most_ripples: Row = zeros,
  remaining: Row = zeros,
  reach: Row = zeros,
  pulse_extra: Row = zeros,
  most_blocks: [u32; lanes] = [longest_sleep; lanes],
  // The blocks since each lane's Standby was set.
  pub readonly blocks: [u32; lanes] = [0; lanes],
  pub readonly driven: Mask = 0,
  aiming: Mask = 0,
  pub readonly awaiting_rest: Mask = 0,
  pub readonly standbys: [ProofOnly<Standby>; lanes] = [proof_only(Standby {}); lanes],
}
  claim every k in 0..lanes {
    standby = @standbys[k]
    identical(@sign[k], F64(standby.drive.sign))
      and identical(@most_ripples[k], F64(min(standby.most_ripples, longest_distance)))
      and @most_blocks[k] == min(standby.most_blocks, longest_sleep)
      and has(@driven, k) == (standby.drive is not :off)
      and has(@aiming, k) == (standby.aim is not none)
      and has(@awaiting_rest, k) == standby.awaits_rest
      and if standby.aim is some(aim) {
        identical(@remaining[k], F64(min(aim.remaining, longest_distance)))
          and identical(@reach[k], aim.coast.reach)
          and identical(@pulse_extra[k], aim.coast.pulse_extra)
      }
  }

pub fn Waker.new() -> Waker { Waker {} }

pub inline fn Waker.set(edit self, k: Lane, standby: Standby) {
  claim identical(@standbys[k], standby) and @blocks[k] == 0
  claim every other in 0..lanes { other == k or @has_same_lane(old self, other) }

  @standbys[k] = proof_only(standby)
  @sign[k] = F64(standby.drive.sign)
  @most_ripples[k] = F64(min(standby.most_ripples, longest_distance))
  @most_blocks[k] = u32(min(standby.most_blocks, longest_sleep))
  @blocks[k] = 0
  if standby.aim is some(aim) {
    @remaining[k] = F64(min(aim.remaining, longest_distance))
    @reach[k] = aim.coast.reach
    @pulse_extra[k] = aim.coast.pulse_extra
  }

  @driven = with_lane(@driven, k, standby.drive is not :off)
  @aiming = with_lane(@aiming, k, standby.aim is not none)
  @awaiting_rest = with_lane(@awaiting_rest, k, standby.awaits_rest)
}

pub spec fn Waker.has_same_lane(self, other: Waker, k: Lane) -> Bool {
  identical(@standbys[k], other.standbys[k]) and @blocks[k] == other.blocks[k]
}

// Says that lane k hasn't slept for longer than its Standby allows.
pub spec fn Waker.is_on_time(self, k: Lane) -> Bool {
  @blocks[k] <= min(@standbys[k].most_blocks, longest_sleep)
}

inline fn with_lane(mask: Mask, k: Lane, is_in: Bool) -> Mask {
  claim every lane in 0..lanes {
    has(result, lane) == if lane == k { is_in } else { has(mask, lane) }
  }

  (mask & ~only(k)) | (Mask(Int(is_in)) << k)
}

// Counts a block, and returns the lanes to wake. `moved` is their travel since they were set.
pub inline fn Waker.check(
  edit self,
  moved: Row,
  paces: Paces,
  settled: Mask,
  free_ripples: F64,
) -> Mask {
  claim identical(@standbys, old @standbys)
  claim every k in 0..lanes {
    if (old self).is_on_time(k) {
      @blocks[k] == old @blocks[k] + 1 and (has(result, k) or @is_on_time(k))
    }
  }

  claim every k in 0..lanes {
    if @standbys[k].awaits_rest and has(settled, k) { has(result, k) }
  }

  claim every k in 0..lanes {
    if @standbys[k].is_exact(count_of(moved[k])) {
      has(result, k) or @standbys[k].has_room(count_of(moved[k]), paces.at(k), free_ripples)
    }
  }

  for k in 0..lanes { @blocks[k] = @blocks[k] +% 1 }

  // `moved` is whole already, but the prover can't follow that through the counter's rounding.
  forward = row_of(k => moved[k].trunc() * @sign[k])
  prove every k in 0..lanes { is_compared_exactly(@standbys[k], moved[k], forward[k]) } by {
    compares_exactly(@standbys[k], moved[k])
  }

  overslept = lanes_where(k => @blocks[k] > @most_blocks[k])
  too_far = lanes_where(k => forward[k] > @most_ripples[k])
  arriving = lanes_where(k => {
    coast = Coast { reach: @reach[k], pulse_extra: @pulse_extra[k] }
    coast.should_cut(paces.at(k), @remaining[k] - forward[k], free_ripples)
  })

  overslept | (too_far & @driven) | (arriving & @aiming) | (settled & @awaiting_rest)
}
