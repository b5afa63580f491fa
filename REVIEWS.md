# Reviews

## 2027-01-09, at 117cd24
**No bug found.** The gaps below are for the owner to decide.

### What I tried
All of it went to the built server on Postgres, over HTTP. Large bins were loaded by SQL.
- 1,560 random series of plans, corrections, repairs, passes, gifts and shipping on small bins, against
  a separate model that tries every chain. Nothing differed.
- 2,027 wishes on bins of up to 1,600 items, donated in full or one short. Each did as it said.
- 2,913 bins made of 6 to 1,000 complete desks, so that the answer was known. All 1,701 of ordinary
  cables were filled, and all but three of the rest (gap 2).
- The edges of each field, odd text and ids, strangers and each role, repeats with and without a key,
  paging, the wishlist's rate limit, and the example in README.md.
- Twelve callers changing six orders at once. None got a 5xx, and no desk was left extra, broken, over its
  outlets or shipped without a pass.
- Killing a second copy of the server while it planned 1,000 desks, 25 times. It saved all or none, and a
  retry got the right answer.

### Gaps for the owner to decide
Items are 1920x1080 unless it says otherwise.
1. **After a correction, a desk can fall short of its order and look as if it doesn't.** A VGA computer, a
   1440x900 VGA cable and a 1280x1024 VGA screen fill an order at 1024x768, and the desk passes. The order
   is corrected to 1440x900. The packing list gives the desk's `resolution` as 1440x900, since the cable
   has the fewest pixels, and the order ships with a screen that's 1280 wide. NOTES.md already asks
   whether short desks should ship. This adds that the packing list can't be relied on to find them.
   Should a correction or the list name them?
2. **With a limit on outlets, a plan can miss desks that the bin has.** Of 1,212 bins made of complete
   desks with random adapters, three got 39 of 40, 99 of 100 and 98 of 100, each with 2 outlets a desk.
   Planning again added none, and the wishlist asked donors for adapters. README.md says that the search
   can give up, but this is more often than its figure suggests. A scratch copy that was allowed more work
   filled all three, in under 0.05 s each. Should it work longer, or say that it gave up?
3. **A gift can complete nothing if it arrives before the orders are planned.** There's a 1024x768 DVI-D
   computer, an HDMI computer, two DVI-D screens and a DVI-D cable. An order for one desk at 1024x768
   waits, and then one at 1920x1080. The first wish is one HDMI-to-DVI cable, for one desk. Once it's
   recorded and both are planned, the first order has it, and the second still has no desk. Rule 7 allows
   that, but a donor isn't told of the condition.
4. **A varied bin makes the wishlist slow, or takes it down.** With 10,000 items and 50 orders at nine
   common resolutions, it took 11 to 12 s when the adapters' ends were random but mostly common connectors.
   When they were spread evenly over all twelve, it got a 504, where README.md saw up to 19 s. Ordinary
   bins took 1.6 s at most for 50 orders.
5. **Raising the resolution can cost a desk at its next repair.** A desk with a 1024x768 screen is in an
   order that's corrected to 1366x768. Its cable fails, and there's a spare cable but no other screen. The
   desk is taken apart, though it could have shipped had the cable worked.
6. **One hard computer can cost two desks.** There's an HDMI, a DVI-D and a VGA computer, an HDMI-to-DVI
   cable, a converter from a DVI-D socket to a VGA socket, a VGA cable, and an HDMI and a VGA screen. An
   order of 2 gets one desk, where two could be made. The owner has decided this one.
7. **A plan has 2 s of CPU time, which README.md doesn't mention.** An order of 1,000 desks with 2 outlets
   got a 500 on 20,000 items with up to 12 random ends each. I found no likely bin that comes near it.

## 2027-01-09, at fc7aa89
**No bug found.** This looked where the review above didn't. Its seven gaps stand, and here are four more.

### What I tried
All of it went to the built server on Postgres, over HTTP. Large bins were loaded by SQL.
- Upgrading a database that was filled by the build from each of the four earlier tickets. Its desks, passes
  and tokens were kept, and repeats of its requests got their first answers. An old copy that was left
  running got a 500 where it would have added an extra desk, packed a broken item or shipped without a pass.
- Cutting the connection to the database partway through 98 orders, plans, repairs, corrections and
  shipments. With a retry under the same key, each was done once. A dump and restore kept every desk.
- One key from two accounts, on two routes, and after its order or item was deleted.
- An order of 1,000 desks of 13 pieces, with labels of 200 emoji, from its plan to its cancellation. No
  request to plan, list, correct or cancel it took 1 s. Nor did any as a bin grew to 36,000 items, with
  Postgres's statistics out of date.
- Eight volunteers and six technicians at once, on 10,000 and 60,000 items. None got a 5xx, though a plan
  waited up to 3 s and 13 s. With 28 strangers asking for a slow wishlist, some of those got a 504, but no
  signed-in request took 0.4 s.
- 24,638 random bins of awkward parts: adapters with three or four ends, DVI-I sockets recorded as two ends,
  attached cables, and 1 to 4 outlets. Nothing got a 5xx, including 50,842 repairs, and planning again never
  added a desk. Each of 25,228 wishes did as it said, and did less when it was one short.

### Gaps for the owner to decide
Items are 1920x1080 unless it says otherwise.

8. **A chain can join a digital output to a VGA screen with plain wire, by way of DVI-I.** There's an HDMI
   computer, a VGA screen, and a two-way cable from a `dvi_i` plug to a `vga` plug. The second wish is a
   two-way adapter from an `hdmi` plug to a `dvi_i` socket, for one desk. Once that's recorded, a plan uses
   it, even with a powered HDMI-to-VGA converter and a VGA cable in the bin. Every joint fits, but real
   parts like these show no picture, since that cable only carries DVI-I's analog pins. No piece is broken,
   and taking the desk apart and planning again gives the same chain. Marking the good adapter as broken
   got the converter. SPEC.md doesn't have volunteers record analog or digital. Should they, or should
   README.md tell them to record such a socket as `dvi_d`?
9. **An order can take the only screen that a later one could use, when a weaker one would do.** There are
   two VGA computers, two VGA cables, a VGA screen, and a 1280x1024 screen with VGA and DVI-D sockets. An
   order for one desk at 1024x768 waits, and then one at 1920x1080. Planned in that order, the first gets
   the 1920x1080 screen, and the second gets no desk and no wish. Planned the other way around, both are
   filled. NOTES.md only prefers the weaker of parts that are otherwise alike. Should resolution count
   before the number of ends?
10. **The wishlist can be empty when one adapter would complete a desk.** There's a VGA computer, an HDMI
    cable and an HDMI screen, which need 2 outlets, and an order that has just those 2. The wishlist has one
    desk missing and no wishes, since it takes a converter from VGA to need power. Recording one that
    needs none completes the desk. Should donors be asked for that kind?
11. **A packing list doesn't say that a piece is one-way.** A cable with an HDMI input plug and an HDMI
    output plug is listed with `hdmi plug` at both joints, just as an ordinary cable is. The plan has it the
    right way around, but unless its label says so, a technician could fit it backward and fail it as
    broken. Should the list give each end's direction?
