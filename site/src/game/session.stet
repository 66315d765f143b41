// All that goes on behind the page: which street is open, who's playing it and for how long.
import ../physics/kinds { Kind }
import ../physics/units { ticks_per_second }
import ../rules/water_main { Setting }
import ./crowd { Person }
import ./hands { Hands, Move }
import ./plumber { Plumber }
import ./streets
import ./toy { Stage }
import ./world { World }

// The plumber admires a finished street for this long, and then goes on to the next.
const ticks_to_admire = 300

pub type Order = move(Move) | open(street: Size) | restart | toggle_plumber | drop_in(Kind)

// The clock starts at the first move. `was_helped` says that the plumber has had a turn.
pub type Session {
  street: Size,
  pub readonly world: World,
  pub readonly hands: Hands = Hands(),
  pub readonly people: List<Person> = crowd.gather(),
  plumber: Plumber? = none,
  was_helped: Bool = false,
  has_started: Bool = false,
  ticks_played: Int = 0,
  ticks_since_finish: Int? = none,
}
  // The street that's named, and that a best time goes to, is the one that's being played.
  claim streets.all.get(@street) is some(named) and identical(@world.street, named)
  // The plumber is never at an unfinished street unnoticed, and only a fresh start forgets that.
  claim @plumber is none or @was_helped or @ticks_since_finish is not none
  claim every method { @was_helped or not old @was_helped or @is_fresh() }

// What the page shows around the picture.
pub data Status {
  street: Size,
  holes: List<Hole>,
  parcels: List<Parcel>,
  seconds: Int,
  is_finished: Bool,
  is_watching: Bool,
  was_helped: Bool,
}

// `mean_tenths` is the hole's average share, in tenths of a drop.
pub data Hole { x: F32, has_lid: Bool, setting: Setting, mean_tenths: Int }
pub data Parcel { kind: Kind, stage: Stage }

pub fn Session.new(street: Size) -> Session {
  claim result.is_fresh()

  Session { street, world: World(streets.all[street]) }
}

spec fn Session.is_fresh(self) -> Bool {
  street = streets.all.get(@street) else return false
  identical(@world, World(street)) and @ticks_since_finish is none
}

pub fn Session.obey(edit self, order: Order) {
  // The player works the holes, and can't reach a street's toys, drops or deliveries. A run is
  // only lost by asking for that, or for another street.
  claim match order {
    :move(_) => @world.differs_only_at_the_holes(old @world)
    :open(street) if street == old @street => identical(self, old self)
    :open(street) => @is_fresh() and @street == street
    :restart => @is_fresh() and @street == old @street
    else => identical(@world, old @world) or old @world.street.is_playground()
  }

  claim @is_fresh() or @ticks_since_finish == old @ticks_since_finish

  // A run counts as helped just when the plumber has been there between its start and its finish.
  claim {
    is_same_run = order is not :restart and @street == old @street
    is_being_helped = @plumber is not none and @ticks_since_finish is none
    @was_helped == (is_being_helped or (is_same_run and old @was_helped))
  }

  // A pointer that holds no jet changes nothing, and a press or a key makes it the player's turn.
  claim if order is :move(move) and (old @hands).is_idle(move) { identical(self, old self) }
  claim if order is :move(move) and move is not (:point(_, _) | :release(_) | :cancel(_)) {
    @has_started and @plumber is none
  }

  match order {
    :move(move) => {
      is_follow_through = move is :point(_, _) | :release(_) | :cancel(_)
      if not is_follow_through { (@plumber, @has_started) = (none, true) }
      @hands.make(move, @world.drops, edit @world.fountains)
    }
    :open(street) => if street != @street { self = Session(street) }
    :drop_in(kind) => if @world.street.is_playground() { @world.drop_in(kind) }
    :restart => self = Session(@street)
    :toggle_plumber => if @plumber is none { @call_plumber() } else { @plumber = none }
  }
}

// There's no work in the playground, so the plumber starts over from the first street.
fn Session.call_plumber(edit self) {
  if @world.street.is_playground() { self = Session(0) }
  (@plumber, @hands, @has_started) = (Plumber(), Hands(), true)
  if @ticks_since_finish is none { @was_helped = true }
}

pub fn Session.step(edit self) {
  // The world takes one step, and the plumber too can only work the holes, or start a street
  // afresh.
  claim World.step.calls.size == 1
  claim before World.step(worked) { worked.differs_only_at_the_holes(old @world) }
  claim every World.step(stepped) returned _ {
    is_finished = old @ticks_since_finish is not none or stepped.is_finished()
    (identical(@world, stepped) and (@ticks_since_finish is not none) == is_finished)
      or (old @plumber is not none and @is_fresh())
  }

  // The plumber's work counts as help unless the street was finished already, and nothing else
  // does.
  claim before Plumber.work { old @was_helped or old @ticks_since_finish is not none }
  claim @was_helped == old @was_helped or (@plumber is not none and @is_fresh())

  if edit @plumber is some(plumber) { plumber.work(edit @world) }
  @world.step()
  crowd.step(edit @people, @world)
  if @ticks_since_finish is some(ticks) {
    @ticks_since_finish = ticks + 1
    if ticks >= ticks_to_admire and @plumber is not none {
      @send_plumber_to((@street + 1) % streets.all.size)
    }
  } else {
    if @has_started { @ticks_played += 1 }
    if @world.is_finished() {
      @ticks_since_finish = 0
    } else if @plumber is some(plumber) and plumber.has_given_up() {
      @send_plumber_to(copy @street)
    }
  }
}

fn Session.send_plumber_to(edit self, street: Size) {
  self = Session(street)
  @call_plumber()
}

pub fn Session.status(self) -> Status {
  spec to_deliver = @world.toys.filter(toy => toy.errand.roof is not none)
  claim result.street == @street and result.was_helped == @was_helped
  claim result.is_finished == (@ticks_since_finish is not none)
  claim result.parcels.size == to_deliver.size and every k, parcel in result.parcels {
    parcel.kind == to_deliver[k].errand.kind
      and (parcel.stage == :delivered) == to_deliver[k].delivery.is_done
  }

  fountains = @world.fountains
  tenths = fountains.main.mean_tenths()
  Status {
    street: @street,
    holes: List.filled_by(fountains.jets.size, k => Hole {
      x: fountains.jets[k].x,
      has_lid: fountains.main.has_lid[k],
      setting: fountains.main.settings[k],
      mean_tenths: tenths[k],
    }),
    parcels: @world.toys
      .filter(toy => toy.errand.roof is not none)
      .map(toy => Parcel { kind: toy.errand.kind, stage: toy.stage() }),
    seconds: @ticks_played / ticks_per_second,
    is_finished: @ticks_since_finish is not none,
    is_watching: @plumber is not none,
    was_helped: @was_helped,
  }
}
