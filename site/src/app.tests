import test_tabs { open_tab }

test "the page opens on the invented family" with test_tabs {
  expect open_tab("/").is_visible("Ada")
}
