import test_tabs { open_tab }

with test_tabs

test "nothing that's done at random breaks the page" {
  set_time_limit(180s)
  open_tab("/?stone=3").run_random_steps(60)
}
