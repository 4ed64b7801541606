// When steps come, how far they go, and which moves are worth making.
import server/scenarios { move_clock, power_loss, start, wait }
import ../main { with_server }
import ./helpers/calls { add_center, client, define_classes, evacuate, set_capacity, steps_taken }
import ./helpers/fleets { with_paris_in_dublin, with_small_centers }
import ./helpers/sites { Site, paris, paris_at, paris_with }
import ./helpers/steps { follow_steps, step_with }

with scenarios

test "traffic moves to the nearest center a step at a time" {
  with_small_centers(() => {
    paris_with(80, 0).report()
    follow_steps(1)
    expect paris.shares() == `{"dublin":30,"ohio":30}`
    follow_steps(1)
    expect paris.shares() == `{"dublin":60,"ohio":20}`
    follow_steps(1)
    expect paris.shares() == `{"dublin":80}`
    expect paris_with(85, 0).try_report().int_at("splits.web.unserved") == 5
  })
}

test "neither a restart nor a change of date brings the next step forward" {
  with_small_centers(() => {
    paris_with(80, 0).report()
    follow_steps(1)
    first = paris.splits()
    move_clock(1h)
    wait(2s)
    power_loss()
    start([])
    wait(3s)
    expect paris.splits().body == first.body
    follow_steps(1)
    expect paris.shares() == `{"dublin":60,"ohio":20}`
  })
}

test "whatever fails, a step that was seen is kept, and isn't added to until it's confirmed" {
  with_small_centers(() => {
    paris_with(80, 0).report()
    seen = simulate(() => {
      wait(8s)
      paris.splits()
    })

    power_loss()
    start([])
    if seen.end is :status(200) { expect paris.version() >= seen.int_at("version") }

    wait(25s)
    expect paris.shares() == `{"dublin":30,"ohio":30}`
  })
}

test "a center that reports no capacity doesn't bring a step forward" {
  with_paris_in_dublin(() => {
    start(["STEP_SECONDS=60"])
    evacuate("/centers/dublin")
    wait(55s)
    step_with([paris])
    expect paris.shares() == `{"ohio":30,"dublin":270}`

    (steps, splits) = (steps_taken(), paris.splits().body)
    for _ in 0..3 {
      set_capacity("dublin", 0, client("dublin"))
      wait(18s)
      expect (steps_taken(), paris.splits().body) == (steps, splits)
    }

    wait(7s)
    expect steps_taken() == steps + 1 and paris.shares() == `{"ohio":60}`
  })
}

test "a move has to save more than 5 ms" {
  with_paris_in_dublin(() => {
    step_with([paris_at(15, 10)])
    expect paris.shares() == `{"dublin":300}`
    step_with([paris_at(16, 10)])
    expect paris.shares() == `{"ohio":30,"dublin":270}`
  })
}

test "with a least gain of 0, every gain counts" {
  with_paris_in_dublin(() => {
    start(["LEAST_GAIN_MS=0"])
    step_with([paris_at(11, 10)])
    expect paris.shares() == `{"ohio":30,"dublin":270}`
  })
}

fn trader(name: Str, dublin_ms: Int, cork_ms: Int) -> Site {
  Site { name, web: 100, delays: [("dublin", dublin_ms), ("cork", cork_ms), ("ohio", 200)] }
}

test "a trade has to save more than 5 ms for each request that it moves" {
  with_server(() => {
    define_classes()
    for name in ["dublin", "cork", "ohio"] {
      add_center(name, "earth", capacity: 100, warming_limit: 100)
    }

    step_with([trader("paris", 10, 11), trader("rome", 11, 10)])

    rome = trader("rome", 10, 11)
    for dublin_ms in [11, 11, 19, 19] {
      step_with([trader("paris", dublin_ms, 10), rome])
      expect (paris.shares(), rome.shares()) == (`{"dublin":100}`, `{"cork":100}`)
    }

    for _ in 0..4 {
      step_with([trader("paris", 20, 10), rome])
      expect paris.unserved() == 0 and rome.unserved() == 0
    }

    expect (paris.shares(), rome.shares()) == (`{"cork":100}`, `{"dublin":100}`)
  })
}
