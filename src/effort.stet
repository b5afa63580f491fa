// Limits a plan's searches for room, by the nodes that they visit. Unlike a limit on time, that
// gives the same plan on every run, so the wishlist can foresee it.

pub type Effort {
  each: Int,        // Every search may make this many visits.
  extra: Int,       // The searches that need more share this many.
  visits: Int = 0,  // by the search that's under way
}

pub fn Effort.new(each: Int, extra: Int) -> Effort { Effort { each, extra } }
pub fn Effort.without_extra(self) -> Effort { Effort(@each, extra: 0) }

pub fn Effort.spend(edit self, visits: Int) { @visits += visits }

// A search may take most of what's extra, but a hopeless one has to leave some for the next.
pub fn Effort.is_used_up(self) -> Bool { @visits > @each + @extra * 3 / 4 }

pub fn Effort.end_search(edit self) {
  @extra -= (@visits - @each).clamp(0, @extra)
  @visits = 0
}
