# Notes

## Open questions about the spec
None.

## Rules that must always hold
These hold even when requests come at once. README.md explains their terms.

1. Every joint of a desk is a plug and a socket that fit, and no socket gets two plugs, however it was recorded.
2. The picture gets from the computer to the screen. No converter is used backward, and no planned or repaired
   desk relies on plain wire to change between analog and digital.
3. Every piece of a planned or repaired desk is as wide and as tall as its order asks, and no correction makes a
   desk fall short.
4. A desk's resolution is that of its weakest piece, which is the one with the fewest pixels.
5. No item is on two desks, or twice on one, and a broken item is on none.
6. A school gets no more desks than it ordered, and no desk needs more outlets than it has.
7. In a plan, a computer that's hard to connect doesn't lose its parts to one that's easy. In a plain case, no
   other choice of chains makes more desks, or serves a harder computer in place of an easier one.
8. A failed desk gets the best repair whenever its good pieces and the free items can make a chain, and no other
   desk changes.
9. No desk ships unless exactly its items passed together on the bench, and a shipped order never changes.
10. A correction never costs a desk its pass or changes another order, and a refused one changes nothing.
11. The adapters that a wish asks for complete as many desks as it said, provided that the waiting orders were
    planned first, and nothing else has changed. Every one is used, and one fewer would complete fewer desks.
    That holds in an incomplete list too.
12. Only ADMIN_TOKEN signs in as account 1, even if a token was stored for it.

## Other rules that a user would notice
The owner decided those that are marked (owner).

### Accounts
- To end someone's access, staff give the account a new token, and throw that away. Accounts can't be removed
  (owner).

### Items
- An item with several outputs, such as a splitter, feeds only one screen.
- The order in which an item's ends were recorded makes no difference.
- The wishlist does without a broken item, as a plan does. Correcting the item leaves it broken (owner).
- `is_free=false` lists broken items as well as those on desks.
- A DVI-I socket that was recorded as two ends, `dvi_i` and `dvi_d`, works too. So an adapter's two-way `dvi_i` and
  `dvi_d` sockets count as one, even if they're really separate, unless it has a further two-way DVI socket, or no
  other end (owner). For plain wire, both of those ends are `dvi_i`, while a `dvi_d` socket that counts as separate
  is trusted as recorded.

### Orders
- An order can't be shipped with no desks. One that's shipped short stops waiting for the rest.
- It's the number of desks that counts against an order, and not what they're numbered. One with desks 1 and 3 can
  be corrected to 2, and is then full.
- A correction is checked in this order: its body (400), the order (404, or 409 if it's shipped, even when no value
  differs), the number of desks (409), their outlets (409), and their resolution (409).

### Plans
- Of two computers that reach as many screens, the harder has the longer shortest chain, and then the fewer ends.
  A plan separates equally hard ones by power and by connector (owner). It ranks them once, when it begins.
- A computer gets the chain with the fewest pieces, and then the fewest outlets. Its desk may be given another chain
  in the same plan, to make room for a later computer, but none that its own parts and the spare ones could better.
- Of parts that differ only in resolution, the weakest that's good enough is used, oldest first.
- The search for room for a computer gives up after a fixed amount of work. If that leaves the order short, the plan
  starts again with about 0.1 s more. A computer that's still given up on gets a desk only if the harder ones leave
  it the parts.
- `gave_up` also counts a computer that wasn't tried because one with the same ends was given up on, or that lost
  its desk to one that was. Planning again doesn't move saved desks, so it won't find what was missed.

### Passes and repairs
- A request to pass or fail a desk is checked in this order: its list (400), the order (404, or 409 if it's
  shipped), the desk (404), and whether the ids match (409), even if the desk has passed.
- Passing a desk again changes nothing. A desk that's taken apart or fails loses its pass, even if the same items
  come back (owner).
- A repair ranks computers as a plan would, with the desk's good pieces back in the bin.
- A repair doesn't save parts for other computers in the bin. It separates equally hard computers by power and by
  connector only if pieces and outlets tie too (owner).
- If a failed desk has good pieces that are narrower or shorter than its order asks, they go back to the bin.

### Wishes
- Each wish is one kind of adapter, with how many are needed (owner). Wishes are alternatives, so their desks don't
  add up.
- The wishlist doesn't wait for orders to be planned (owner). It supposes that a gift goes to them oldest first.
- It tries the commonest connectors first, so those are the wishes that a list has if it's cut short.
- A wish is a two-way adapter if its connectors are of one family, and otherwise a one-way converter. The families
  are VGA, DisplayPort, USB-C, and HDMI with every kind of DVI, including `dvi_i` and `dms_59`. A converter is taken
  to need power if it's from VGA, or from HDMI or DVI to DisplayPort or USB-C.
- So a wish between DVI-I and VGA is always a converter, which needs power from VGA and none to it. A two-way cable
  between them is never wished for, though a plan uses one in either direction, and it takes no outlet.
- A wish's resolution is the greatest width and the greatest height that the orders it would serve ask for. It's
  for a weaker adapter only if that completes more desks, which it may do by passing over an older order.
