// The one public route. It shows adapters and counts, and nothing about a school or an item.
import server/db
import server/http { Anyone }
import server/rate
import server/verbs { Verbs }
import ./access { OpenOrder }
import ./chain { Needs }
import ./items { Item }
import ./wishlist { Demand, Wishlist }

pub fn add_routes(edit router: http.Router<Text>) {
  // With `:cut`, a long search goes on at a low priority, and gives way to signed-in callers.
  router.with(http.Options { slow: :cut }, group => group.read("GET /wishlist", show_wishlist))
}

// The list is worked out afresh each time, so each address may only ask so often.
type Donors {}
Donors is http.Limit { rate = rate.Rate { name: "wishlist", n: 30, per: 1m } }

fn demand_of(order: OpenOrder) -> Demand {
  // These are the needs that assignment.make claims of the desks that are saved.
  claim result.needs
    == Needs { min_resolution: order.min_resolution, outlets: order.outlets_per_desk }
  claim result.desks == order.desks_missing

  needs = Needs { min_resolution: order.min_resolution, outlets: order.outlets_per_desk }
  Demand { needs, desks: order.desks_missing }
}

fn show_wishlist(_: Anyone<Donors>, request: http.Request) -> Wishlist {
  (parts, demands) = db.snapshot(tx => {
    free = tx.all<Item>("select * from {access.free_items()} order by id")
    open =
      tx.all<OpenOrder>("select * from {access.open_orders()} where desks_missing > 0 order by id")
    (free.map(item => item.part()), open.map(order => demand_of(order)))
  })

  request.compute(() => wishlist.make(parts, demands))
}
