import ./samples { line, on_small_paper }

test "a part costs its tight turns and its paper" {
  part = on_small_paper([line(), line(30, 1), line(30, 3), line()], [1, 2, 4, 6])
  expect of_part(part) == Cost { tight_turns: 2, missing: 5, blank_pages: 2, leaves: 3 }
}

test "a better turn is worth any paper" {
  expect Cost { foldouts: 9, blank_pages: 9, leaves: 9 } < Cost { tight_turns: 1, missing: 0.1 }
  expect Cost { blank_pages: 9 } < Cost { foldouts: 1 }
}
