import shading { vec2 }

fn run_for(edit session: Session, seconds: Int) {
  for _ in 0..seconds * 60 { session.step() }
}

test "the clock waits for the first move, and a restart clears it" {
  var session = Session(1)
  session.obey(:move(:point(1, vec2(0, 0))))
  run_for(edit session, 2)
  session.obey(:move(:toggle(0)))
  run_for(edit session, 3)
  expect session.status().seconds == 3
  session.obey(:restart)
  expect session.status() == Session(1).status()
}

test "a toy goes through each stage, and then the plumber goes on to the next street" {
  var session = Session(0), stages = List<Stage>()
  session.obey(:toggle_plumber)
  for _ in 0..23 * 60 {
    session.step()
    stage = session.status().parcels[0].stage
    if stages.last() != stage { stages.push(stage) }
  }

  expect stages[0] == :waiting and stages[stages.size - 2..] == [:settling, :delivered]
  expect session.status().is_finished and session.status().seconds < 22
  run_for(edit session, 5)
  expect session.status().street == 1 and session.status().is_watching
}

test "a move takes over from the plumber, but the help isn't forgotten" {
  var session = Session(0)
  session.obey(:toggle_plumber)
  session.obey(:move(:lean(1)))
  expect not session.status().is_watching and session.status().was_helped
}
