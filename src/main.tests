// Tests of the server as a whole. Those of a route are beside its module.
import server/access_test { Customer }
import server/request_search
import server/scenarios { kill, start }
import ./access { set_up_customer, with_stock }
import ./scenes { add_customer, admin, boat, edges, rates_with, sail, with_server }

with scenarios

with Keys, keys.KeyChecks = scenes.server_keys()

test "the stock, the boats and the rates outlast a restart" {
  with_server(() => {
    ann = add_customer("ann")
    _ = admin().post("/sails", sail(edges(9000, 9657, 3500)))
    _ = admin().put("/rates", rates_with("ring_cents", 4000))
    _ = ann.post("/boats", boat())

    kill()
    start([])
    expect ann.get("/boats/1/matches").int_at("items.0.quote.total_cents") == 71_816
  })
}

fn set_up_with_staff(name: Str) -> Customer {
  customer = set_up_customer(name)
  Customer { people: customer.staff + customer.people }
}

// Each seed takes about 12 s, however few requests it's asked for.
type SearchSeed = u8 where it < 24

test "generated requests from staff and customers never get a 500" (seed: SearchSeed) {
  set_time_limit(5m)
  request_search.run(with_stock, seed, set_up_with_staff)
}
