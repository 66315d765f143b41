// The burst main: which of its holes are open, and how its supply is shared among them.

// How many drops leave the main in each tick, however many holes are open.
pub const supply = 30
pub const most_holes = 6

pub type HoleCount = Int where 1 <= it <= most_holes

pub type Main { pub readonly is_open: List<Bool> }
  claim @is_open.size <= most_holes
  // The water always has a way out.
  claim @is_open.count(open => open) >= 1

pub fn Main.new(holes: HoleCount) -> Main {
  claim result.is_open == List.filled(holes, true)

  Main { is_open: List.filled(holes, true) }
}

pub fn Main.open_count(self) -> HoleCount { @is_open.count(open => open) }

pub fn Main.uncover(edit self, hole: Size) {
  require hole < @is_open.size
  claim @is_open.size == old @is_open.size
  claim every k, was_open in old @is_open { @is_open[k] == (was_open or k == hole) }

  @is_open[hole] = true
}

// The supply can't be stopped, so covering the last open hole blows every lid off.
pub fn Main.cover(edit self, hole: Size) {
  require hole < @is_open.size
  spec blows = old @is_open[hole] and old @open_count() == 1
  claim @is_open.size == old @is_open.size
  claim every k, was_open in old @is_open { @is_open[k] == (blows or (was_open and k != hole)) }

  if @is_open[hole] and @open_count() == 1 {
    @is_open = List.filled(@is_open.size, true)
  } else {
    @is_open[hole] = false
  }
}

// How many drops leave each hole in this tick. Where the supply doesn't divide evenly, the holes
// take turns to have the odd drops.
pub fn Main.shares(self, tick: Size) -> List<Size> {
  claim result.size == @is_open.size
  claim result.sum() == supply
  claim every k, share in result { is_fair(share, @is_open[k], @open_count()) }

  open_count = @open_count()
  var shares = List<Size>(), carry = tick % open_count
  for hole, is_open in @is_open {
    invariant 0 <= carry < open_count
    invariant shares.sum() * open_count + carry
      == tick % open_count + supply * @is_open[..hole].count(open => open)
    invariant every k, share in shares { is_fair(share, @is_open[k], open_count) }

    due = if is_open { carry + supply } else { carry }
    shares.push(due / open_count)
    carry = due % open_count
  }

  shares
}

// How many drops leave a hole in a tick, on average, once every open hole has had its turn.
pub fn Main.mean_share(self, hole: Size) -> F64 {
  round = List.filled_by(@open_count(), tick => @shares(tick)[hole])
  F64(round.sum()) / F64(round.size)
}

// An open hole is less than one drop from an equal share, and a covered one gets nothing.
spec fn is_fair(share: Int, is_open: Bool, open_count: Int) -> Bool {
  if is_open { (share - 1) * open_count < supply < (share + 1) * open_count } else { share == 0 }
}

// How high an upright jet rises, in centimeters.
pub fn Main.head(self) -> Int {
  match @open_count() {
    1 => 1500
    2 => 1200
    3 => 950
    4 => 750
    5 => 600
    else => 480
  }
}

// Whichever two ticks are compared, covering a hole gives every other open hole more drops, and
// throws them higher.
pub proof fn covering_strengthens_the_others(
  before: Main,
  hole: Size,
  other: Size,
  ticks: (Size, Size),
) {
  require hole < before.is_open.size and other < before.is_open.size and hole != other
  require before.is_open[hole] and before.is_open[other]
  claim covered(before, hole).shares(ticks.1)[other] > before.shares(ticks.0)[other]
  claim covered(before, hole).head() > before.head()
}

spec fn covered(before: Main, hole: Size) -> Main {
  require hole < before.is_open.size

  var after = before
  after.cover(hole)
  after
}
