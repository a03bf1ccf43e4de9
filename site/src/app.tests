import test_tabs { css, open_tab }

test "the page opens on the doorstep's thirty letters" with test_tabs {
  expect open_tab("/").count(css(".letter")) == 30
}
