// The burst main: its holes' lids and valves, and how its supply is shared among them. A lid covers
// or uncovers a hole, a valve is open or shut, and a hole has a jet if neither stops its water.

// How many drops leave the main in each tick, however many holes have jets.
pub const supply = 30
pub const most_holes = 6

pub type HoleCount = Int where 1 <= it <= most_holes

// How far a hole's valve is open, in quarters.
pub const shut = 0
pub const fully_open = 4
pub type Setting = Int where shut <= it <= fully_open

// How high an upright jet rises from one whole hole, from two and so on, in millimeters.
const heads = [15_000, 12_000, 9500, 7500, 6000, 4800]

pub type Main { pub readonly has_lid: List<Bool>, pub readonly settings: List<Setting> }
  claim @has_lid.size <= most_holes and @settings.size == @has_lid.size
  // The water always has a way out.
  claim any k in 0..@has_lid.size { not @has_lid[k] and @settings[k] > 0 }
  // A lid never turns a valve, even by blowing off.
  claim every method except [turn] { @settings == old @settings }

pub fn Main.new(holes: HoleCount) -> Main {
  claim result.has_lid == List.filled(holes, false)
  claim every setting in result.settings { setting == 4 }

  Main { has_lid: List.filled(holes, false), settings: List.filled(holes, Setting(fully_open)) }
}

pub fn Main.has_jet(self, hole: Size) -> Bool {
  require hole < @has_lid.size
  claim result == (not @has_lid[hole] and @settings[hole] > 0)

  not @has_lid[hole] and @settings[hole] != shut
}

// Whether the whole supply leaves by this hole.
pub fn Main.is_last_jet(self, hole: Size) -> Bool {
  require hole < @has_lid.size
  claim result == every k in 0..@has_lid.size { @has_jet(k) == (k == hole) }

  outlets = @outlets()
  outlets[hole] == outlets.sum()
}

pub fn Main.uncover(edit self, hole: Size) {
  require hole < @has_lid.size
  claim @has_lid.size == old @has_lid.size
  claim every k, had_lid in old @has_lid { @has_lid[k] == (had_lid and k != hole) }

  @has_lid[hole] = false
}

// The supply can't be stopped, so covering the last jet blows every lid off.
pub fn Main.cover(edit self, hole: Size) {
  require hole < @has_lid.size
  spec blows = old @is_last_jet(hole)
  claim @has_lid.size == old @has_lid.size
  claim every k, had_lid in old @has_lid { @has_lid[k] == (not blows and (had_lid or k == hole)) }

  if @is_last_jet(hole) {
    @has_lid = List.filled(@has_lid.size, false)
  } else {
    @has_lid[hole] = true
  }
}

// Widens a valve by some quarters, or narrows it if that's negative. It stops at either end. The
// supply can't be stopped, so the last jet's valve narrows only to a quarter.
pub fn Main.turn(edit self, hole: Size, by: Int) {
  require hole < @settings.size
  claim @has_lid == old @has_lid
  claim every k, was in old @settings {
    @settings[k] == if k == hole { (old self).setting_after(hole, by) } else { was }
  }

  narrowest = if @is_last_jet(hole) { 1 } else { shut }
  @settings[hole] = (@settings[hole] + by).clamp(narrowest, fully_open)
}

// A turn can shut a valve whenever some other hole has a jet.
pub spec fn Main.setting_after(self, hole: Size, by: Int) -> Int {
  require hole < @settings.size

  can_shut = any k in 0..@settings.size { k != hole and not @has_lid[k] and @settings[k] > 0 }
  max(if can_shut { 0 } else { 1 }, min(@settings[hole] + by, 4))
}

// How many quarters of each hole the water can get through.
pub fn Main.outlets(self) -> List<Size> {
  claim result.size == @has_lid.size
  claim every k, outlet in result {
    outlet == if @has_lid[k] { 0 } else { @settings[k] }
  }

  claim if every setting in @settings { setting == 4 } {
    result.sum() == 4 * @has_lid.count(has_lid => not has_lid)
  }

  var outlets = List<Size>()
  for hole, has_lid in @has_lid {
    outlets.push(if has_lid { 0 } else { @settings[hole] })
  }

  outlets
}

// How many drops leave each hole in this tick. Where the supply doesn't divide evenly, the holes
// take turns to have the odd drops.
pub fn Main.shares(self, tick: Size) -> List<Size> {
  claim result.size == @has_lid.size
  claim result.sum() == supply
  claim every k, share in result { is_fair(share, @outlets()[k], @outlets().sum()) }
  claim every k, setting in @settings {
    if setting == 0 { result[k] == 0 }
  }

  outlets = @outlets()
  total = outlets.sum()

  // The first carry decides which holes get the odd drops. It moves on by `stride` in each tick,
  // and has to visit every value that makes a difference, or the averages wouldn't be exact. When
  // all the outlets are whole, only multiples of four do, and a stride of 1 would give the same
  // holes the odd drops for four ticks running.
  stride = if outlets.all(outlet => outlet % fully_open == 0) { fully_open } else { 1 }
  first_carry = tick * stride % total
  var shares = List<Size>(), carry = first_carry
  for hole, outlet in outlets {
    invariant 0 <= carry < total
    invariant shares.sum() * total + carry == first_carry + supply * outlets[..hole].sum()
    invariant every k, share in shares { is_fair(share, outlets[k], total) }

    due = carry + supply * outlet
    shares.push(due / total)
    carry = due % total
  }

  shares
}

// A jet is less than one drop from its part of the supply, and a covered or shut hole gets nothing.
spec fn is_fair(share: Int, outlet: Int, total: Int) -> Bool {
  if outlet > 0 { (share - 1) * total < 30 * outlet < (share + 1) * total } else { share == 0 }
}

// Each hole's average share, in tenths of a drop. They're rounded down, and then those that lost
// most are rounded up instead, leftmost first, until they add up to the supply.
pub fn Main.mean_tenths(self) -> List<Int> {
  claim result.size == @has_lid.size
  claim result.sum() == 300
  claim every k, mean in result {
    rounded_down = 300 * @outlets()[k] / @outlets().sum()
    rounded_down <= mean <= rounded_down + 1
  }

  outlets = @outlets()
  (total, whole) = (outlets.sum(), supply * 10)
  var tenths = outlets.map(outlet => whole * outlet / total)
  losers =
    List.filled_by(outlets.size, hole => hole).sorted_by(hole => -(whole * outlets[hole] % total))
  spec rounded_down = tenths
  for done, hole in losers[..whole - tenths.sum()] {
    invariant tenths.sum() == rounded_down.sum() + done
    invariant every k, mean in tenths {
      mean == rounded_down[k] + if losers[..done].has(k) { 1 } else { 0 }
    }

    tenths[hole] += 1
  }

  tenths
}

// How high an upright jet rises, in millimeters. It falls by even steps from one whole number of
// holes to the next.
pub fn Main.head(self) -> Int {
  claim result == match @outlets().sum() {
    quarters if quarters <= 4 => 15_000
    quarters if quarters <= 8 => 15_000 - (quarters - 4) * 750
    quarters if quarters <= 12 => 12_000 - (quarters - 8) * 625
    quarters if quarters <= 16 => 9500 - (quarters - 12) * 500
    quarters if quarters <= 20 => 7500 - (quarters - 16) * 375
    quarters => 6000 - (quarters - 20) * 300
  }

  quarters = max(@outlets().sum(), fully_open)
  (below, above) = (heads[quarters / fully_open - 1], heads[quarters.ceil_div(fully_open) - 1])
  below + (above - below) * (quarters % fully_open) / fully_open
}

// Narrowing, shutting or covering a jet gives every other jet a larger part of the supply, and
// raises the pressure unless that's at its highest.
pub proof fn closing_strengthens_the_others(before: Main, hole: Size, other: Size) {
  require hole < before.has_lid.size and other < before.has_lid.size and hole != other
  require before.has_jet(hole) and before.has_jet(other)
  claim is_stronger(covered(before, hole), before, other)
  claim is_stronger(narrowed(before, hole), before, other)

  // There's another jet, so the valve does lose a quarter.
  prove narrowed(before, hole).outlets().sum() == before.outlets().sum() - 1
}

spec fn is_stronger(after: Main, before: Main, hole: Size) -> Bool {
  (now, was) = (after.outlets(), before.outlets())
  hole < now.size
    and hole < was.size
    and now[hole] * was.sum() > was[hole] * now.sum()
    and (after.head() > before.head() or after.head() == before.head() == 15_000)
}

spec fn narrowed(before: Main, hole: Size) -> Main {
  require hole < before.has_lid.size

  var after = before
  after.turn(hole, -1)
  after
}

// While the valves are fully open, covering a hole gives every other uncovered hole more drops,
// whichever two ticks are compared, and throws them higher.
pub proof fn covering_strengthens_the_others(
  before: Main,
  hole: Size,
  other: Size,
  ticks: (Size, Size),
) {
  require hole < before.has_lid.size and other < before.has_lid.size and hole != other
  require not before.has_lid[hole] and not before.has_lid[other]
  require every setting in before.settings { setting == 4 }
  claim covered(before, hole).shares(ticks.1)[other] > before.shares(ticks.0)[other]
  claim covered(before, hole).head() > before.head()
}

spec fn covered(before: Main, hole: Size) -> Main {
  require hole < before.has_lid.size

  var after = before
  after.cover(hole)
  after
}
