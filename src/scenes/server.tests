// Runs the real server beside an empty database, on a simulated network and clock.
import tasks
import server/db { Schema }
import server/test_db
import ../database
import ../main

pub fn with_server(scene: fn()) { test_db.run(main.main, database.Migrations.steps, scene) }

// Makes both calls at once, and returns their answers. The test is run for many orders of events.
pub fn race<T>(first: concurrent fn() -> T, second: concurrent fn() -> T) -> List<T> {
  race_all(2, at => if at == 0 { first() } else { second() })
}

pub fn race_all<T>(count: Size, call: concurrent fn(Int) -> T) -> List<T> {
  simulate(only: [], () => tasks.map_index(count, call))
}
