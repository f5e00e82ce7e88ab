import server/scenarios { CommandResult }
import ./harness { run_main }

test "the schedule follows the temperature, whatever order the bands are in" {
  hot = Band { from: 350, schedule: Schedule { name: "hot", length: 5m } }
  warm = Band { from: 150, schedule: Schedule { name: "warm", length: 20m } }
  var warming = Warming {
    sensor: "rotor",
    bands: [hot, warm],
    coldest: Schedule { name: "cold", length: 1h },
  }

  if each(false, true) { warming.bands.reverse() }

  expect warming.choose(350).name == "hot"
  expect warming.choose(349.999).name == "warm"
  expect warming.choose(150).name == "warm"
  expect warming.choose(149.999).name == "cold"
  expect warming.choose(-20).name == "cold"
}

const steam_plant = """
  equipment steam starts in 2s stops in 1s
  sensor rotor reads 150
  """

const soaking = """
  readings stale after 3s
  startup limit 2m
  retreat limit 20s
  target steam running
  safe state off
  step soak
    start steam
    warm by rotor hot 2s from 350 else warm 5s from 150 else cold 9s
    warm by rotor hot 2s from 350 else warm 5s from 150 else cold 9s
    warm by rotor hot 2s from 350 else warm 5s from 150 else cold 9s
    back out stop steam
  """

test "each schedule is chosen from a fresh reading, when its action is reached" with scenarios {
  cues = "at 4s set rotor 149.999\nat 10s silence rotor for 9s\nat 12s set rotor 350"
  log = """
    00:00:00 soak: begins
    00:00:00 soak: starts steam
    00:00:00 soak: waiting for steam running (steam is stopped)
    00:00:02 soak: chooses the warm schedule, as rotor is 150
    00:00:02 soak: warming for 5s on the warm schedule
    00:00:04 INSTRUCTOR: set rotor 149.999
    00:00:07 soak: chooses the cold schedule, as rotor is 149.999
    00:00:07 soak: warming for 9s on the cold schedule
    00:00:10 INSTRUCTOR: silence rotor for 9s
    00:00:12 INSTRUCTOR: set rotor 350
    00:00:16 soak: waiting for a fresh reading of rotor
    00:00:19 soak: chooses the hot schedule, as rotor is 350
    00:00:19 soak: warming for 2s on the hot schedule
    00:00:21 soak: done

    Where the time went:
      soak
              2s  waiting for steam running
              5s  warming for 5s on the warm schedule
              9s  warming for 9s on the cold schedule
              3s  waiting for a fresh reading of rotor
              2s  warming for 2s on the hot schedule

    Left on: steam
    Reached the target at 00:00:21.
    """

  expect run_main(steam_plant, soaking, cues) == CommandResult { exit_code: 0, stdout: "{log}\n" }
}

test "schedules that don't go from hot to cold are refused, by their line" with scenarios {
  steps = soaking.replace(
    "hot 2s from 350 else warm 5s from 150",
    "warm 5s from 150 else hot 2s from 350",
  )
  expect run_main(steam_plant, steps) == CommandResult {
    exit_code: 2,
    stderr: "rehearse: procedure:8: schedules have to go from the hottest to the coldest\n",
  }
}
