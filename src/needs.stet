// What an order asks for. It says nothing about the school, so the public wishlist may read it.
import ./hardware { Resolution }

// What each desk has to meet. If `outlets` is none, a desk has as many as it takes.
pub data Needs { min_resolution: Resolution, outlets: Size? }

// An order that's waiting for this many more desks.
pub data Demand { needs: Needs, desks: Size }
