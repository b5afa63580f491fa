# Reviews

## 2027-01-09, at 117cd24
**No bug found.** The gaps below are for the owner to decide.

### What I tried
All of it went to the built server on Postgres, over HTTP. Large bins were loaded by SQL.
- 1,560 random series of plans, corrections, repairs, passes, gifts and shipping on small bins, against
  a separate model that tries every chain. Nothing differed.
- 2,027 wishes on bins of up to 1,600 items, donated in full or one short. Each did as it said.
- 2,913 bins made of 6 to 1,000 complete desks, so that the answer was known. All 1,701 of ordinary
  cables were filled, and all but three of the rest (gap 2).
- The edges of each field, odd text and ids, strangers and each role, repeats with and without a key,
  paging, the wishlist's rate limit, and the example in README.md.
- Twelve callers changing six orders at once. None got a 5xx, and no desk was left extra, broken, over its
  outlets or shipped without a pass.
- Killing a second copy of the server while it planned 1,000 desks, 25 times. It saved all or none, and a
  retry got the right answer.

### Gaps for the owner to decide
Items are 1920x1080 unless it says otherwise.
1. **After a correction, a desk can fall short of its order and look as if it doesn't.** A VGA computer, a
   1440x900 VGA cable and a 1280x1024 VGA screen fill an order at 1024x768, and the desk passes. The order
   is corrected to 1440x900. The packing list gives the desk's `resolution` as 1440x900, since the cable
   has the fewest pixels, and the order ships with a screen that's 1280 wide. NOTES.md already asks
   whether short desks should ship. This adds that the packing list can't be relied on to find them.
   Should a correction or the list name them?
2. **With a limit on outlets, a plan can miss desks that the bin has.** Of 1,212 bins made of complete
   desks with random adapters, three got 39 of 40, 99 of 100 and 98 of 100, each with 2 outlets a desk.
   Planning again added none, and the wishlist asked donors for adapters. README.md says that the search
   can give up, but this is more often than its figure suggests. A scratch copy that was allowed more work
   filled all three, in under 0.05 s each. Should it work longer, or say that it gave up?
3. **A gift can complete nothing if it arrives before the orders are planned.** There's a 1024x768 DVI-D
   computer, an HDMI computer, two DVI-D screens and a DVI-D cable. An order for one desk at 1024x768
   waits, and then one at 1920x1080. The first wish is one HDMI-to-DVI cable, for one desk. Once it's
   recorded and both are planned, the first order has it, and the second still has no desk. Rule 7 allows
   that, but a donor isn't told of the condition.
4. **A varied bin makes the wishlist slow, or takes it down.** With 10,000 items and 50 orders at nine
   common resolutions, it took 11 to 12 s when the adapters' ends were random but mostly common connectors.
   When they were spread evenly over all twelve, it got a 504, where README.md saw up to 19 s. Ordinary
   bins took 1.6 s at most for 50 orders.
5. **Raising the resolution can cost a desk at its next repair.** A desk with a 1024x768 screen is in an
   order that's corrected to 1366x768. Its cable fails, and there's a spare cable but no other screen. The
   desk is taken apart, though it could have shipped had the cable worked.
6. **One hard computer can cost two desks.** There's an HDMI, a DVI-D and a VGA computer, an HDMI-to-DVI
   cable, a converter from a DVI-D socket to a VGA socket, a VGA cable, and an HDMI and a VGA screen. An
   order of 2 gets one desk, where two could be made. The owner has decided this one.
7. **A plan has 2 s of CPU time, which README.md doesn't mention.** An order of 1,000 desks with 2 outlets
   got a 500 on 20,000 items with up to 12 random ends each. I found no likely bin that comes near it.
