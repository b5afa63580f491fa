// Who is calling, and which rows they may reach. A statement takes each table from one of these
// functions, which asks for a caller who may use it.

import json { Json }
import keys
import sql { Row }
import server/auth
import server/http { SignedIn, Staff }
import server/row_ids
import server/tables
import server/verbs
import ./needs { Demand }

// ## Callers

// In order of rank, since the library knows a role by its number.
pub type Role = volunteer | technician | staff
pub Role is Json
pub Role is Row

// A technician, or one of the staff.
pub type Technician = verbs.HasRole<Text, 1>

// The first migration adds this account, which is staff.
pub const admin_id = 1

data TokenOwner is Row { id: Int, role: Role }

// The admin's token is a setting. Every other is stored, as its hash.
pub fn sign_in(request: http.SignInRequest, admin_token: keys.Key) -> auth.SignIn<Text> {
  proof = auth.verify_key("ADMIN_TOKEN", request.bearer(), admin_token) catch e {
    return auth.key_unavailable(e)
  }

  if proof is not none {
    return auth.by_proof_lookup(proof, _ => :found("{admin_id}", Int(Role.staff)))
  }

  auth.by_hash(request.bearer(), hash => {
    owner = Accounts.whole().find_by_token<TokenOwner>("token_hash", hash) else return :unknown
    if owner.id == admin_id { return :unknown }  // Such tokens used to be issued.
    :found("{owner.id}", Int(owner.role))
  })
}

pub fn account_id(caller: SignedIn<Text>) -> Int {
  caller.id.to_int() else panic("sign_in names a caller by their account's id")
}

// ## Tables
// The charity has one parts bin, so only an account has an owner.

pub type Accounts {}

Accounts is tables.OfMember {
  name = "account"
  member_column = "id"
}

pub fn accounts_for_staff(staff: Staff<Text>) -> sql.Writable<Accounts, sql.Everyone> {
  Accounts.whole().for_staff(staff)
}

pub type Items {}
Items is tables.Shared { name = "item" }

// This allows an `Id<Items>`. A change that replies with a row's text needs one, so that the reply
// isn't repeated after the row has been deleted.
pub Items is row_ids.Table {
  Key = Int
  fn column() -> row_ids.Column { Items.whole().ids_in("id") }
}

pub fn items(_: SignedIn<Text>) -> sql.Writable<Items, sql.Everyone> { Items.rows() }

pub type Orders {}
Orders is tables.Shared { name = "school_order" }

pub Orders is row_ids.Table {
  Key = Int
  fn column() -> row_ids.Column { Orders.whole().ids_in("id") }
}

pub fn orders(_: SignedIn<Text>) -> sql.Rows<Orders> { Orders.rows().read_only() }
pub fn orders_to_edit(_: Technician) -> sql.Writable<Orders, sql.Everyone> { Orders.rows() }

pub type Pieces {}
Pieces is tables.Shared { name = "piece" }

pub fn pieces(_: SignedIn<Text>) -> sql.Rows<Pieces> { Pieces.rows().read_only() }
pub fn pieces_to_edit(_: Technician) -> sql.Writable<Pieces, sql.Everyone> { Pieces.rows() }

pub type Passes {}
Passes is tables.Shared { name = "desk_pass" }

pub fn passes(_: SignedIn<Text>) -> sql.Rows<Passes> { Passes.rows().read_only() }
pub fn passes_to_edit(_: Technician) -> sql.Writable<Passes, sql.Everyone> { Passes.rows() }

// What's in the bin, on no desk, and not broken.
pub fn free_items() -> sql.Rows<Items> {
  Items.rows()
    .where(
      "not is_broken and not exists (select 1 from {Pieces.rows()} where piece.item_id = item.id)"
    )
    .read_only()
}

// What the public wishlist may know of an order.
pub data OpenOrder is Row { id: Int, demand: Demand }

pub fn open_orders() -> sql.Rows<OpenOrder> {
  """
    select id, min_resolution, outlets_per_desk, desks_wanted - (
      select count(distinct desk) from {Pieces.rows()} where piece.order_id = school_order.id
    ) as desks_missing
    from {Orders.rows()} where shipped_at is null
    """
}
