import test_tabs { open_tab, role }

test "the page opens on the dunes" with test_tabs {
  expect open_tab("/").is_visible(role(:img, "The family at the Red Dunes"))
}
