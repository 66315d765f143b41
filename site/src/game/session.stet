// All that goes on behind the page: the world, and the player's hands on it.
import ./hands { Hands, Move }
import ./streets
import ./world { World }

pub type Order = move(Move)

pub type Session { pub readonly world: World, pub readonly hands: Hands = Hands() }

// What the page shows around the picture.
pub data Status { holes: List<Hole> }
pub data Hole { x: F32, is_open: Bool }

pub fn Session.new() -> Session { Session { world: World(streets.all[0]) } }

pub fn Session.obey(edit self, order: Order) {
  match order {
    :move(move) => @hands.make(move, edit @world.fountains)
  }
}

pub fn Session.step(edit self) { @world.step() }

pub fn Session.status(self) -> Status {
  fountains = @world.fountains
  Status {
    holes: List.filled_by(fountains.jets.size, k => Hole {
      x: fountains.jets[k].x,
      is_open: fountains.main.is_open[k],
    }),
  }
}
