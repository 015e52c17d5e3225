import test_tabs { open_tab }

with test_tabs

test "the page opens on a board to read" {
  expect open_tab("/").is_visible("How long is this board?")
}
