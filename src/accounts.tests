// These limits are the library's, but README.md tells a farm to plan for them.
import server/scenarios { day, minute, move_clock, wait }
import ./scenes { sign_up, with_server }

test "an account has 20 sessions" with scenarios {
  with_server(() => {
    var machines: List<scenarios.TestClient> = [sign_up("farm")]
    for _ in 0..20 {
      wait(minute)
      machines.push(scenes.log_in("farm"))
    }

    expect machines.map(each => each.get("/projects").status()) == [401] + List.filled(20, 200)
  })
}

test "a session ends 30 days after its login, even if it's in use" with scenarios {
  with_server(() => {
    farm = sign_up("farm")
    for _ in 0..29 {
      move_clock(day)
      expect farm.get("/projects").status() == 200
    }

    move_clock(day + minute)
    expect farm.get("/projects").status() == 401
    expect scenes.log_in("farm").get("/projects").status() == 200
  })
}
