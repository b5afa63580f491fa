# Notes

## Open questions about the spec
- **What is a matching socket?** Here it's one of exactly the plug's connector. A DVI-I socket also
  takes a DVI-D plug, so volunteers record it as two ends, `dvi_i` and `dvi_d`.
- **Which of two resolutions is weaker?** The one with fewer pixels. So a 1280x1024 screen satisfies
  an order for 1366x768, although it's narrower.
- **What does a need for power change?** An order may say how many outlets a desk has, and each piece
  that needs power takes one, including the computer and the screen.
- **Which case is hardest?** The computer that can reach the fewest free screens. It's served even if
  two easier ones could have used its adapters, so a plan doesn't always have the most desks possible.
- **How can one adapter complete several desks?** Donors are shown kinds of adapter, each with how
  many are needed.

## Rules that must always hold
1. Every joint on my packing list is a plug and a socket that fit.
2. The picture gets from the computer to the screen: no converter is used backward.
3. A desk's resolution is that of its weakest piece, and is at least what the school asked for.
4. No item is on two desks, or twice on one.
5. A school gets no more desks than it ordered, and no desk needs more outlets than it has.
6. A computer that's hard to connect doesn't lose its parts to one that's easy.
7. If I donate the adapters that the wishlist asks for, they complete as many desks as it said.
