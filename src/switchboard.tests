fn report(edit panel: Panel, pump: Motion, turbine: Motion) {
  panel.advance_to(panel.now + 1s)
  panel.record("pump", :motion(pump))
  panel.record("turbine", :motion(turbine))
}

fn new_board() -> Switchboard {
  Switchboard(["pump", "turbine"], [Reliance { dependent: "turbine", support: "pump" }])
}

test "equipment starts only once its support is running" {
  var board = new_board(), panel = Panel(5s)
  expect board.start("pump", panel) is none
  report(edit panel, :starting, :stopped)
  expect board.start("turbine", panel) == :support_not_running("turbine", "pump")
  report(edit panel, :running, :stopped)
  expect board.start("turbine", panel) is none
}

test "a support counts as running only on a new, fresh report that agrees with its order" {
  var board = new_board(), panel = Panel(5s)
  held: Delay = :support_not_running("turbine", "pump")
  report(edit panel, :running, :stopped)
  expect board.start("turbine", panel) == held

  expect board.start("pump", panel) is none
  expect board.start("turbine", panel) == held

  report(edit panel, :running, :stopped)
  panel.advance_to(panel.now + 6s)
  expect board.start("turbine", panel) == held

  report(edit panel, :running, :stopped)
  expect board.start("turbine", panel) is none
}

test "a support stays on until a new, fresh report says that its dependent has stopped" {
  var board = new_board(), panel = Panel(5s)
  held: Delay = :still_relied_on("pump", "turbine")
  expect board.start("pump", panel) is none
  report(edit panel, :running, :stopped)
  expect board.start("turbine", panel) is none
  expect board.stop("pump", panel) == held

  // The panel still says "stopped", but that's from before the orders.
  expect board.stop("turbine", panel) is none
  expect board.stop("pump", panel) == held

  report(edit panel, :running, :stopping)
  expect board.stop("pump", panel) == held

  report(edit panel, :running, :stopped)
  panel.advance_to(panel.now + 6s)
  expect board.stop("pump", panel) == held

  report(edit panel, :running, :stopped)
  expect board.stop("pump", panel) is none
}
