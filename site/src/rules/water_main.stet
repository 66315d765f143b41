// The burst main: which of its holes are open, how far, and how its supply is shared among them.

// How many drops leave the main in each tick, however many holes are open.
pub const supply = 30
pub const most_holes = 6

pub type HoleCount = Int where 1 <= it <= most_holes

// How far a hole's valve is open, in quarters.
pub const shut = 0
pub const fully_open = 4
pub type Setting = Int where shut <= it <= fully_open

// How high an upright jet rises from one whole hole, from two and so on, in millimeters.
const heads = [15_000, 12_000, 9500, 7500, 6000, 4800]

// A hole is open if it has no lid, whatever its valve's setting.
pub type Main { pub readonly is_open: List<Bool>, pub readonly settings: List<Setting> }
  claim @is_open.size <= most_holes and @settings.size == @is_open.size
  // The water always has a way out.
  claim any k in 0..@is_open.size { @is_open[k] and @settings[k] > 0 }
  // A lid never turns a valve, even by blowing off.
  claim every method except [turn] { @settings == old @settings }

pub fn Main.new(holes: HoleCount) -> Main {
  claim result.is_open == List.filled(holes, true)
  claim every setting in result.settings { setting == 4 }

  Main { is_open: List.filled(holes, true), settings: List.filled(holes, Setting(fully_open)) }
}

pub fn Main.open_count(self) -> HoleCount { @is_open.count(open => open) }

pub fn Main.has_jet(self, hole: Size) -> Bool {
  require hole < @is_open.size
  claim result == (@is_open[hole] and @settings[hole] > 0)

  @is_open[hole] and @settings[hole] != shut
}

// Whether the whole supply leaves by this hole.
pub fn Main.is_last_jet(self, hole: Size) -> Bool {
  require hole < @is_open.size
  claim result == every k in 0..@is_open.size { @has_jet(k) == (k == hole) }

  outlets = @outlets()
  outlets[hole] == outlets.sum()
}

pub fn Main.uncover(edit self, hole: Size) {
  require hole < @is_open.size
  claim @is_open.size == old @is_open.size
  claim every k, was_open in old @is_open { @is_open[k] == (was_open or k == hole) }

  @is_open[hole] = true
}

// The supply can't be stopped, so covering the last jet blows every lid off.
pub fn Main.cover(edit self, hole: Size) {
  require hole < @is_open.size
  spec blows = old @is_last_jet(hole)
  claim @is_open.size == old @is_open.size
  claim every k, was_open in old @is_open { @is_open[k] == (blows or (was_open and k != hole)) }

  if @is_last_jet(hole) {
    @is_open = List.filled(@is_open.size, true)
  } else {
    @is_open[hole] = false
  }
}

// Widens a valve by some quarters, or narrows it if that's negative. It stops at either end. The
// supply can't be stopped, so the last jet's valve narrows only to a quarter.
pub fn Main.turn(edit self, hole: Size, by: Int) {
  require hole < @settings.size
  claim @is_open == old @is_open
  claim every k, was in old @settings {
    @settings[k] == if k == hole { (old self).setting_after(hole, by) } else { was }
  }

  narrowest = if @is_last_jet(hole) { 1 } else { shut }
  @settings[hole] = (@settings[hole] + by).clamp(narrowest, fully_open)
}

// A turn can shut a valve whenever some other hole has a jet.
pub spec fn Main.setting_after(self, hole: Size, by: Int) -> Int {
  require hole < @settings.size

  can_shut = any k in 0..@settings.size { k != hole and @is_open[k] and @settings[k] > 0 }
  max(if can_shut { 0 } else { 1 }, min(@settings[hole] + by, 4))
}

// How many quarters of each hole the water can get through.
pub fn Main.outlets(self) -> List<Size> {
  claim result.size == @is_open.size
  claim every k, outlet in result {
    outlet == if @is_open[k] { @settings[k] } else { 0 }
  }

  claim if every setting in @settings { setting == 4 } { result.sum() == 4 * @open_count() }

  var outlets = List<Size>()
  for hole, is_open in @is_open {
    outlets.push(if is_open { @settings[hole] } else { 0 })
  }

  outlets
}

// How many drops leave each hole in this tick. Where the supply doesn't divide evenly, the holes
// take turns to have the odd drops.
pub fn Main.shares(self, tick: Size) -> List<Size> {
  claim result.size == @is_open.size
  claim result.sum() == supply
  claim every k, share in result { is_fair(share, @outlets()[k], @outlets().sum()) }
  claim every k, setting in @settings {
    if setting == 0 { result[k] == 0 }
  }

  outlets = @outlets()
  total = outlets.sum()

  // Whole holes take their turns a hole at a time, and others a quarter at a time.
  stride = if outlets.all(outlet => outlet % fully_open == 0) { fully_open } else { 1 }
  first_carry = tick * stride % total
  var shares = List<Size>(), carry = first_carry
  for hole, outlet in outlets {
    invariant 0 <= carry < total
    invariant shares.sum() * total + carry == first_carry + supply * outlets[..hole].sum()
    invariant every k, share in shares { is_fair(share, outlets[k], total) }

    due = carry + supply * outlet
    shares.push(due / total)
    carry = due % total
  }

  shares
}

// A jet is less than one drop from its part of the supply, and a covered or shut hole gets nothing.
spec fn is_fair(share: Int, outlet: Int, total: Int) -> Bool {
  if outlet > 0 { (share - 1) * total < 30 * outlet < (share + 1) * total } else { share == 0 }
}

// Each hole's average share, in tenths of a drop. They're rounded down, and then those that lost
// most are rounded up instead, leftmost first, until they add up to the supply.
pub fn Main.mean_tenths(self) -> List<Int> {
  claim result.size == @is_open.size
  claim result.sum() == 300
  claim every k, mean in result {
    rounded_down = 300 * @outlets()[k] / @outlets().sum()
    rounded_down <= mean <= rounded_down + 1
  }

  outlets = @outlets()
  (total, whole) = (outlets.sum(), supply * 10)
  var tenths = outlets.map(outlet => whole * outlet / total)
  losers =
    List.filled_by(outlets.size, hole => hole).sorted_by(hole => -(whole * outlets[hole] % total))
  spec rounded_down = tenths
  for done, hole in losers[..whole - tenths.sum()] {
    invariant tenths.sum() == rounded_down.sum() + done
    invariant every k, mean in tenths {
      mean == rounded_down[k] + if losers[..done].has(k) { 1 } else { 0 }
    }

    tenths[hole] += 1
  }

  tenths
}

// How high an upright jet rises, in millimeters. It falls by even steps from one whole number of
// holes to the next.
pub fn Main.head(self) -> Int {
  claim result == match @outlets().sum() {
    quarters if quarters <= 4 => 15_000
    quarters if quarters <= 8 => 15_000 - (quarters - 4) * 750
    quarters if quarters <= 12 => 12_000 - (quarters - 8) * 625
    quarters if quarters <= 16 => 9500 - (quarters - 12) * 500
    quarters if quarters <= 20 => 7500 - (quarters - 16) * 375
    quarters => 6000 - (quarters - 20) * 300
  }

  quarters = max(@outlets().sum(), fully_open)
  (below, above) = (heads[quarters / fully_open - 1], heads[quarters.ceil_div(fully_open) - 1])
  below + (above - below) * (quarters % fully_open) / fully_open
}

// Narrowing, shutting or covering a jet gives every other jet a larger part of the supply, and
// raises the pressure unless that's at its highest.
pub proof fn closing_strengthens_the_others(before: Main, hole: Size, other: Size) {
  require hole < before.is_open.size and other < before.is_open.size and hole != other
  require before.has_jet(hole) and before.has_jet(other)
  claim is_stronger(covered(before, hole), before, other)
  claim is_stronger(narrowed(before, hole), before, other)

  // There's another jet, so the valve does lose a quarter.
  prove narrowed(before, hole).outlets().sum() == before.outlets().sum() - 1
}

spec fn is_stronger(after: Main, before: Main, hole: Size) -> Bool {
  (now, was) = (after.outlets(), before.outlets())
  hole < now.size
    and hole < was.size
    and now[hole] * was.sum() > was[hole] * now.sum()
    and (after.head() > before.head() or after.head() == before.head() == 15_000)
}

spec fn narrowed(before: Main, hole: Size) -> Main {
  require hole < before.is_open.size

  var after = before
  after.turn(hole, -1)
  after
}

// While the valves are fully open, covering a hole gives every other open hole more drops,
// whichever two ticks are compared, and throws them higher.
pub proof fn covering_strengthens_the_others(
  before: Main,
  hole: Size,
  other: Size,
  ticks: (Size, Size),
) {
  require hole < before.is_open.size and other < before.is_open.size and hole != other
  require before.is_open[hole] and before.is_open[other]
  require every setting in before.settings { setting == 4 }
  claim covered(before, hole).shares(ticks.1)[other] > before.shares(ticks.0)[other]
  claim covered(before, hole).head() > before.head()
}

spec fn covered(before: Main, hole: Size) -> Main {
  require hole < before.is_open.size

  var after = before
  after.cover(hole)
  after
}
