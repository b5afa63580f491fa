# Notes

## Open questions about the spec
None.

## Rules that must always hold
1. Every joint on my packing list is a plug and a socket that fit, and no socket gets two plugs,
   however it was recorded.
2. The picture gets from the computer to the screen: no converter is used backward.
3. Every piece of a newly planned or repaired desk is as wide and as tall as the school asked. A desk's
   resolution is that of its weakest piece, which is the one with the fewest pixels.
4. No item is on two desks, or twice on one.
5. A school gets no more desks than it ordered, and no desk needs more outlets than it has.
6. In a plan, a computer that's hard to connect doesn't lose its parts to one that's easy. In a plain
   case (see README.md), no other choice of chains makes more desks, or serves a harder computer in place
   of an easier one.
7. If I donate the adapters that the wishlist asks for, they complete as many desks as it said,
   provided that the waiting orders were planned first, and nothing else has changed.
   Every one is used, and one fewer would complete fewer desks. That holds in an incomplete list too.
8. Only ADMIN_TOKEN signs in as account 1, even if a token was stored for it.
9. No desk ships unless exactly its items passed together on the bench, even when requests come at once.
   Orders that were shipped before there were passes stay shipped.
10. A broken item is never on a desk.
11. A failed desk is repaired whenever its good pieces and the free items can make a chain, and no other
    desk changes. The repair is the best by these, in order: it keeps the desk's computer, takes the
    fewest items from the bin, has the hardest computer, has the fewest pieces, and needs the fewest outlets.
12. Correcting an order never costs a desk its pass, and never changes another order.
13. A refused correction changes nothing, and a shipped order never changes.
14. No correction makes a desk fall short of its order, even when requests come at once.
15. No new or repaired desk relies on plain wire to change between analog and digital (see README.md).

## Other rules that a user would notice
The owner has decided these:
- An order may say how many outlets a desk has. Each piece that needs power takes one, including the
  computer and the screen.
- The hardest computer is the one that can reach the fewest free screens. It's served even if two easier
  ones could have used its adapters.
- Donors are shown kinds of adapter, each with how many are needed.
- The wishlist doesn't wait for orders to be planned, hence the condition on rule 7. If a gift comes
  first, an older order may take it in place of parts that were here.
- To end someone's access, staff give the account a new token, and throw that away. Accounts can't be
  removed.
- An adapter's two-way `dvi_i` and `dvi_d` sockets count as one socket that was recorded the old way,
  unless it has a further two-way DVI socket, or no other end. That's so even if they're really separate.
  A saved desk isn't checked for that again.
- A desk that's already saved isn't checked for rule 15, so it can still be listed, passed, failed and shipped.
- A broken item isn't free, and plans and the wishlist behave as if it weren't there. Correcting it leaves
  it broken.
- Passing a desk again changes nothing. A desk that's taken apart or fails loses its pass, even if the same
  items come back.
- A repair doesn't save parts for other computers in the bin.
- Two computers are equally hard if they reach as many screens, their shortest chains are as long, and
  they have as many ends. A plan separates those by power and by connector. A repair only does that if
  pieces and outlets tie too.
- A corrected order keeps its id and its place in the queue, and its desks keep their numbers and items.
  A correction plans nothing, but later plans, repairs and the wishlist go by it.
- A correction that the order's desks are too many for, or need too many outlets for, is refused. So is one
  that raises the width or the height above a piece's. A technician chooses which desks to take apart.

The rest are as built:
- Of two computers that reach as many screens, the one whose shortest chain is longer is served first.
  After that, it's the one with fewer ends. Computers are ranked once, when planning begins.
- A computer gets the chain with the fewest pieces, and then the fewest outlets. Its desk may be given
  another chain in the same plan, to make room for a later computer, but none that its own parts and
  the spare ones could better.
- `gave_up` also counts a computer that wasn't tried because one with the same ends was given up on, or that
  lost its desk to one that was. Planning again doesn't move saved desks, so it won't find what was missed.
- Of parts that differ only in resolution, the weakest that's good enough is used, oldest first.
  The order in which an item's ends were recorded makes no difference.
- A saved desk that's narrower or shorter than its order asks can still be listed, passed and shipped.
  If it fails, the pieces that fall short go back to the bin.
- For rule 15, both ends of a DVI-I socket that was recorded the old way are `dvi_i`. A `dvi_d` socket that
  counts as separate is trusted as recorded.
- An item with several outputs feeds only one screen, since it can't be on two desks.
- A computer's ends are all outputs and a screen's all inputs. An adapter needs a way in and a way out.
- Whichever order is planned first gets the parts. New desks take the lowest numbers that are free.
- Taking a desk apart doesn't mark anything as broken. Failing it does.
- `is_free=false` lists broken items as well as those on desks.
- A desk that has passed still answers `wrong_items` to a pass with other ids.
- A request to pass or fail a desk is checked in this order: its list (400), the order (404, or 409 if it's
  shipped), the desk (404), and whether the ids match (409).
- A correction is checked in this order: its body (400), the order (404, or 409 if it's shipped, even
  when no value differs), the number of desks (409), their outlets (409), and their resolution (409).
- It's the number of desks that counts against an order, and not what they're numbered. One with desks 1
  and 3 can be corrected to 2, and is then full.
- An order can't be shipped with no desks. One that's shipped short stops waiting for the rest.
- The wishlist supposes that waiting orders are planned oldest first, both before the donation arrives
  and after it. Its wishes are alternatives, so their desks don't add up.
- A wish is a two-way adapter if its connectors carry the same signal, and otherwise a one-way
  converter. It's taken to need power if it converts from VGA, or from HDMI or DVI to DisplayPort or USB-C.
- A wish's resolution is the greatest width and the greatest height that the orders it would serve ask
  for. It's for a weaker adapter only if that completes more desks, which it may do by passing over
  an older order.
- An item has up to 12 ends, an order up to 1,000 desks of up to 100 outlets, and a label or a school's
  name up to 200 characters. An address may ask for the wishlist 30 times a minute.
