// These tests run the real server on a simulated network, disk and clock.
import server/scenarios { anonymous, stored_rows, wait }

with scenarios

fn with_server(scene: fn()) { scenarios.run(main, scene) }

test "a wedding needs a name, and is saved" {
  with_server(() => {
    expect anonymous().post("/weddings", `{"name":" "}`).status() == 400
    expect anonymous().post("/weddings", `{"name":"Kim and Lee"}`).status() == 201
    expect stored_rows("weddings").size == 1
  })
}

test "one address may start ten weddings an hour" {
  with_server(() => {
    for _ in 0..10 {
      expect anonymous().post("/weddings", `{"name":"K"}`).status() == 201
    }

    expect anonymous().post("/weddings", `{"name":"K"}`).status() == 429
    wait(2h)
    expect anonymous().post("/weddings", `{"name":"K"}`).status() == 201
  })
}
