import shading { vec2 }

fn after(moves: [Move]) -> Fountains {
  var fountains = Fountains([-5, 0, 5]), hands = Hands()
  for move in moves { hands.make(move, [], edit fountains) }
  fountains
}

fn aims(fountains: Fountains) -> List<Text> { fountains.jets.map(jet => jet.aim.to_fixed(2)) }

test "a tap covers a jet or opens a lid, and does nothing far from both" {
  tap: List<Move> = [:press(1, vec2(4.5, 1)), :point(1, vec2(4.6, 1)), :release(1)]
  expect after(tap).main.is_open == [true, true, false]
  expect after(tap + tap).main.is_open == [true, true, true]
  expect after([:press(1, vec2(12, 3)), :release(1)]).main.open_count() == 3
  expect after([:press(1, vec2(5, 3)), :cancel(1), :release(1)]).main.open_count() == 3
}

test "two fingers lean two jets at once, and cover neither" {
  fountains = after([
    :press(1, vec2(-5, 4)), :press(2, vec2(5, 4)), :point(1, vec2(-8, 4)), :point(2, vec2(6.5, 9)),
    :release(1), :release(2), :point(1, vec2(0, 0)),
  ])
  expect aims(fountains) == ["-0.20", "0.00", "0.10"] and fountains.main.open_count() == 3
}

test "the keys choose a jet, lean it and straighten it" {
  moves: List<Move> = [:choose(1), :choose(-1), :lean(-1), :lean(-1), :toggle(5)]
  expect aims(after(moves)) == ["0.00", "0.00", "-0.08"]
  expect aims(after(moves + [:straighten])) == ["0.00", "0.00", "0.00"]
}

test "the keys turn the chosen jet's valve, or else the first, and a button turns its own" {
  expect after([:turn_chosen(-1)]).main.settings == [3, 4, 4]
  expect after([:choose(1), :choose(1), :turn_chosen(-1)]).main.settings == [4, 3, 4]
  expect after([:press(1, vec2(5, 3)), :turn_chosen(-1)]).main.settings == [4, 4, 3]
  expect after([:choose(1), :turn(2, -1), :turn_chosen(-1), :turn(5, -1)]).main.settings
    == [3, 4, 3]
}

test "a shut hole can be covered, opened and leaned, and its valve stays shut" {
  tap: List<Move> = [:press(1, vec2(0, 1)), :release(1)]
  shut: List<Move> = [:turn(1, -4)]
  expect after(shut + tap).main.is_open == [true, false, true]
  fountains = after(shut + tap + tap + [:lean(1)])
  expect fountains.main.is_open == [true, true, true] and fountains.main.settings == [4, 0, 4]
  expect aims(fountains) == ["0.00", "0.04", "0.00"]
}

test "a tap high over a shut hole finds no jet there" {
  tap: List<Move> = [:press(1, vec2(0, 8)), :release(1)]
  expect after([Move.turn(1, -3)][..] + tap).main.is_open == [true, false, true]
  expect after([Move.turn(1, -4)][..] + tap).main.is_open == [true, true, true]
}
