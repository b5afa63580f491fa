import random
import ./plan
import ./samples { cable, computer, converter, coupler, full_hd, modest, numbered, screen, xga }

fn wishes(parts: [Part], needs: Needs = modest) -> List<Wish> {
  make(numbered(parts), [Demand { needs, desks: 9 }]).wishes
}

test "the adapter that completes the most desks comes first, with how many are needed" {
  parts = List.filled(3, computer([:hdmi])) + [computer([:vga])] + List.filled(5, screen([:dvi_d]))
  best = wishes(parts)[0]
  expect best == Wish {
    desks: 3,
    quantity: 3,
    ends: cable(:hdmi, :dvi_d).ends,
    resolution: xga,
    needs_power: false,
  }
}

test "a two-way adapter is counted for the desks that it completes in both directions" {
  parts = [computer([:hdmi]), computer([:dvi_d]), screen([:hdmi]), screen([:dvi_d])]
  expect wishes(parts)[0].desks == 2 and wishes(parts)[1].desks == 1
}

test "an adapter may complete a chain that's partly in the bin" {
  parts = [computer([:hdmi]), screen([:vga]), cable(:vga, :vga)]
  expect wishes(parts).any(wish => wish.ends == converter(:hdmi, :vga).ends)
}

test "a converter that needs power isn't asked for if the desk has no outlet for it" {
  parts = [computer([:vga]), screen([:hdmi])]
  expect wishes(parts, Needs { min_resolution: xga, outlets: 3 })[0].needs_power
  expect wishes(parts, Needs { min_resolution: xga, outlets: 2 }).is_empty()
}

test "nothing is asked for if no order waits, or the bin can fill it, or screens are short" {
  parts = numbered([computer([:vga]), computer([:vga]), cable(:vga, :vga), screen([:vga])])
  expect make(parts, []) == Wishlist { desks_missing: 0, wishes: [] }
  expect make(parts, [Demand { needs: modest, desks: 1 }])
    == Wishlist { desks_missing: 0, wishes: [] }
  expect make(parts, [Demand { needs: modest, desks: 2 }])
    == Wishlist { desks_missing: 1, wishes: [] }
}

// Plans each order as a technician would, and returns how many desks that added.
fn serve(edit parts: List<Part>, edit demands: List<Demand>) -> Int {
  var added = 0
  for edit demand in demands {
    desks = plan.make(parts, demand.needs, demand.desks)
    parts.retain(part => desks.all(desk => desk.pieces.all(piece => piece.part.id != part.id)))
    demand.desks -= desks.size
    added += desks.size
  }

  added
}

fn donate(parts: [Part], demands: [Demand], gift: Part, quantity: Int) -> Int {
  var with_gift = copy parts, waiting = copy demands
  for at in 0..quantity { with_gift.push(Part { ..copy gift, id: 1000 + at }) }
  serve(edit with_gift, edit waiting)
}

test "each wish comes true when it's donated, and no other adapter would do better" (seed: u64) {
  var rng = random.new(seed)
  var parts = samples.random_parts(edit rng, computers: 5, screens: 5, adapters: 3)
  var demands = List.filled_by(2, _ => Demand {
    needs: samples.random_needs(edit rng),
    desks: 1 + rng.below(4),
  })

  list = make(parts, demands)

  _ = serve(edit parts, edit demands)
  expect list.desks_missing == demands.sum(demand => demand.desks)
  for wish in list.wishes {
    gift = Part {
      id: 0,
      kind: :adapter,
      ends: wish.ends,
      resolution: wish.resolution,
      needs_power: wish.needs_power,
    }

    expect wish.desks > 0 and donate(parts, demands, gift, wish.quantity) == wish.desks
  }

  // The random parts only have the first three connectors.
  gains = catalog.designs()
    .filter(design => design.ends.all(end => Int(end.connector) < 4))
    .map(design => {
      gift = Part {
        id: 0,
        kind: :adapter,
        ends: design.ends,
        resolution: full_hd,
        needs_power: design.needs_power,
      }

      donate(parts, demands, gift, 16)
    })

  expect gains.max() == (list.wishes.first()?.desks else 0)
}
