// The one public route. It shows adapters and counts, and nothing about a school or an item.
import tasks
import server/db
import server/http { Anyone }
import server/rate
import server/verbs { Verbs }
import ./access
import ./items
import ./needs { Demand }
import ./wishlist { Shortage, Wish, Wishlist }

pub fn add_routes(edit router: http.Router<Text>) {
  // The search is on helper threads, and stops by the clock. A limit on CPU time that ran out
  // between two candidates would end the request with a 500, even on a route that's marked as slow.
  router.with(http.Options { cpu: 60s, priority: :low }, group => {
    group.read("GET /wishlist", show_wishlist)
  })
}

// The list is worked out afresh each time, so each address may only ask so often.
type Donors {}
Donors is http.Limit { rate = rate.Rate { name: "wishlist", n: 30, per: 1m } }

// A donor is answered within 10 s, and this leaves a second for the rest.
const search_time = 9s

fn show_wishlist(_: Anyone<Donors>, request: http.Request) -> Wishlist {
  deadline = Clock.monotonic() + search_time
  (parts, demands) = db.snapshot(tx => {
    free = items.read_free(edit tx)
    waiting =
      tx.all<Demand>("select * from {access.open_orders()} where desks_missing > 0 order by id")
    (free.map(item => item.part()), waiting)
  })

  shortage = request.compute(() => Frozen.of(Shortage.of(parts, demands)))
  var tried = List<Wish?>()
  for candidate in shortage.candidates {
    answer = tasks.limit_waits(deadline - Clock.monotonic(), () => {
      request.compute(() => shortage.try_out(candidate))
    }) catch e {
      if Clock.monotonic() >= deadline { break }
      fail e
    }

    tried.push(answer)
  }

  shortage.wishlist(tried)
}
