import ./comparison { Picture }
import ./layer { Layer }
import ./samples { orange, slate, wash }

fn patched(patches: [Layer]) -> Comparison {
  Comparison(Picture([wash(1, orange)]), Picture([wash(1, orange)] + patches))
}

test "the border goes round two changed neighbors, and not between them" {
  expect border(patched([wash(2, slate, from: 97, to: 99)]))
    == "M1 1h1M1 2h1M1 1v1M2 1h1M2 2h1M3 1v1"
  expect border(patched([])) == ""
}

test "the end of one row isn't next to the start of the next" {
  expect border(patched([wash(2, slate, from: 95, to: 97)]))
    == "M95 0h1M95 1h1M95 0v1M96 0v1M0 1h1M0 2h1M0 1v1M1 1v1"
}

test "a faint change and a large one have their own colors" {
  map = heat_map(patched([wash(2, rgb(0xc86402), to: 1), wash(3, slate, from: 1, to: 2)]))
  expect map[..3] == [faint_color, large_color, rgb(0x2e2e2e)]
}
