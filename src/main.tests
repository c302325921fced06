// The ways that a scene starts the server. The scenes are in scenes/, a file for each subject, and
// scenes/office.tests has the steps that they share.
import sql
import server/db { Schema }
import server/test_db

pub fn with_server(scene: fn()) { test_db.run(main, database.Migrations.steps, scene) }

pub fn with_server_in(time_zone: Str, scene: fn()) {
  test_db.run(main, database.Migrations.steps, settings: ["TIME_ZONE={time_zone}"], scene)
}

const steps_in_first_release = 23

// Starts the server on the first release's tables, once `inserts` have filled them.
pub fn with_upgraded_server(inserts: [Sql], scene: fn()) {
  test_db.run(main, database.Migrations.steps[..steps_in_first_release], inserts: inserts, scene)
}
