import server/scenarios { anonymous, becomes_true, run_command, start }
import server/test_db
import ./helpers { count, with_token }

with scenarios

fn table_count() -> Int {
  count("select count(*) from pg_tables where schemaname = current_schema()")
}

test "without an ADMIN_TOKEN of 16 bytes, the server stops before it creates any table" {
  test_db.run(main, [], autostart: false, () => {
    for setting in ["", "ADMIN_TOKEN=fifteen-bytes-x"] {
      stopped = run_command(setting)
      expect stopped.exit_code == 2 and stopped.stderr.contains("ADMIN_TOKEN")
      expect table_count() == 0
    }

    start(["ADMIN_TOKEN=sixteen-bytes-xy"])
    expect becomes_true(30s, () => anonymous().get("/healthz").end is :status(200))
    expect table_count() > 0
    expect with_token("admin", "sixteen-bytes-xy").get("/feeders").status() == 200
  })
}
