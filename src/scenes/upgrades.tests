// The server starts on a database that an earlier build filled.
import sql
import server/db { Schema }
import server/test_db
import ../database
import ../main
import ./api {
  correct_order, listed_items, order_json, pass_every_desk, progress, refusal, renamed, ship,
}
import ./rows { desk_rows, pass_row }

with main

// How many of the migrations each of those builds had.
const before_passes = 15                  // The next is "add_is_broken".
const before_resolution_was_guarded = 25  // The next is "order_asks_no_more_than_desks_show".

// The server runs the rest of the migrations as it starts.
fn with_old_database(migrations: Size, rows: [sql.Statement], scene: fn()) {
  inserts = rows.map(row => row.as_sql())
  test_db.run(main.main, database.Migrations.steps[..migrations], inserts: inserts, scene)
}

// A computer whose plug goes straight into a screen.
fn computer_and_screen(screen_resolution: Str = "1920x1080") -> sql.Statement {
  plug = `[{"connector":"vga","gender":"plug","direction":"output"}]`
  socket = `[{"connector":"vga","gender":"socket","direction":"input"}]`
  """
    insert into item (kind, label, ends, resolution, needs_power)
    values ('computer', 'Old', {plug}::jsonb, '1920x1080', true),
      ('screen', 'Old', {socket}::jsonb, {screen_resolution}, true)
    """
}

fn order_of_one_desk(school: Str, min_resolution: Str) -> sql.Statement {
  """
    insert into school_order (school, desks_wanted, min_resolution)
    values ({school}, 1, {min_resolution})
    """
}

test "desks from before there were passes haven't passed, and shipped orders stay shipped" {
  var rows = List<sql.Statement>()
  for school in ["Gulu", "Lira"] {
    rows.extend([computer_and_screen(), order_of_one_desk(school, "1024x768")])
  }

  rows.append(desk_rows(order: 1, desk: 1, items: [1, 2]))
  rows.append(desk_rows(order: 2, desk: 1, items: [3, 4]))
  rows.push("update school_order set shipped_at = now() where id = 1")

  with_old_database(before_passes, rows, () => {
    expect listed_items("is_broken=false") == [1, 2, 3, 4]
    expect progress(1) == (1, 0) and refusal(ship(1)) == (409, "shipped")
    expect progress(2) == (1, 0) and refusal(ship(2)) == (409, "untested")
    pass_every_desk(2)
    expect ship(2).status() == 200
  })
}

test "a desk that an earlier build left short still ships, and its order can ask for less" {
  rows = [computer_and_screen("1024x768"), order_of_one_desk("Gulu", "1920x1080")]
    + desk_rows(order: 1, desk: 1, items: [1, 2])
    + [pass_row(order: 1, desk: 1, items: [1, 2])]

  with_old_database(before_resolution_was_guarded, rows, () => {
    expect correct_order(1, renamed(order_json(1, "1920x1080"))).status() == 200
    expect correct_order(1, order_json(1, "1280x1024")).status() == 200
    expect refusal(correct_order(1, order_json(1, "1366x768"))) == (409, "resolution_too_high")
    expect ship(1).text_at("min_resolution") == "1280x1024"
  })
}
