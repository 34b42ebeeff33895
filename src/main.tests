// Starting the program. The tests that call it once it's running are in src/api/.
import keys { FakeKeys }
import server/scenarios { run_command }

with scenarios

fn expect_admin_token_refused() {
  scenarios.run(main, autostart: false, () => {
    ended = run_command("")
    expect ended.exit_code == 2 and ended.stderr.contains("ADMIN_TOKEN")
  })
}

test "the program doesn't start with no ADMIN_TOKEN" with Keys, KeyChecks = FakeKeys.with_keys([]) {
  expect_admin_token_refused()
}

test "the program doesn't start with an ADMIN_TOKEN of 15 bytes"
    with Keys, KeyChecks = FakeKeys.with_keys([("ADMIN_TOKEN", "123456789012345".bytes)]) {
  expect_admin_token_refused()
}
