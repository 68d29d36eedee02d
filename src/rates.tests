// The loft's price list, through the real server.
import keys
import tasks
import server/scenarios
import ./scenes { add_customer, admin, rates_with, with_server }

with scenarios

with Keys, keys.KeyChecks = scenes.server_keys()

test "only staff change the rates" {
  with_server(() => {
    ann = add_customer("ann")
    expect ann.put("/rates", rates_with("ring_cents", 0)).status() == 403
    expect admin().put("/rates", rates_with("ring_cents", -1)).status() == 400
    expect admin().put("/rates", rates_with("ring_cents", 4000)).status() == 200
    expect ann.get("/rates").int_at("ring_cents") == 4000
  })
}

test "when staff set the rates at once, one price list is left" {
  with_server(() => {
    lists = [rates_with("ring_cents", 1), rates_with("ring_cents", 2)]
    expect tasks.map_index(2, i => admin().put("/rates", lists[i]).status()) == [200, 200]
    expect lists.has(admin().get("/rates").body)
  })
}
