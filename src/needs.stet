// What an order asks for. It says nothing about the school, so the public wishlist may read it.
import json { Json }
import sql { Row }
import ./hardware { Resolution }

// What each desk has to meet. If `outlets` is none, a desk has as many as it takes.
pub data Needs { min_resolution: Resolution, outlets: Size? }
pub Needs is Row { outlets as "outlets_per_desk" }

pub Needs is Json {
  outlets as "outlets_per_desk"
  writes_null = true
}

// An order that's waiting for this many more desks.
pub data Demand { needs: Needs, desks: Size }
pub Demand is Row { desks as "desks_missing" }
