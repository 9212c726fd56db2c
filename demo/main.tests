import system { FakeLog, FakeStdout }

const expected = """
  Each card by itself:
  ┌──────────────────────────┐ ┌──────────────────────────┐ ┌──────────────────────────┐
  │ Camp kettle              │ │ Four-season expedition   │ │ Wool socks               │
  │                          │ │ tent with two porches,…  │ │                          │
  │ Boils a liter in three   │ │                          │ │ Warm when wet.           │
  │ minutes on any stove,    │ │ Pitches in five minutes, │ │                          │
  │ and nests inside our     │ │ even in gloves, and has  │ │ [$12] [In stock]         │
  │ largest pot. Its handle  │ │ stood through… More>     │ │                          │
  │ stays cool and… More>    │ │                          │ │                          │
  │                          │ │ [$610] [2 left]          │ │                          │
  │ [$24] [In stock]         │ │ [Free delivery]…         │ │                          │
  └──────────────────────────┘ └──────────────────────────┘ └──────────────────────────┘
  With the price pinned to the bottom:
  ┌──────────────────────────┐ ┌──────────────────────────┐ ┌──────────────────────────┐
  │ Camp kettle              │ │ Four-season expedition   │ │ Wool socks               │
  │                          │ │ tent with two porches,…  │ │                          │
  │ Boils a liter in three   │ │                          │ │ Warm when wet.           │
  │ minutes on any stove,    │ │ Pitches in five minutes, │ │                          │
  │ and nests inside our     │ │ even in gloves, and has  │ │                          │
  │ largest pot. Its handle  │ │ stood through… More>     │ │                          │
  │ stays cool and… More>    │ │                          │ │                          │
  │                          │ │ [$610] [2 left]          │ │                          │
  │ [$24] [In stock]         │ │ [Free delivery]…         │ │ [$12] [In stock]         │
  └──────────────────────────┘ └──────────────────────────┘ └──────────────────────────┘
  Aligned as a row:
  ┌──────────────────────────┐ ┌──────────────────────────┐ ┌──────────────────────────┐
  │ Camp kettle              │ │ Four-season expedition   │ │ Wool socks               │
  │                          │ │ tent with two porches,…  │ │                          │
  │                          │ │                          │ │                          │
  │ Boils a liter in three   │ │ Pitches in five minutes, │ │ Warm when wet.           │
  │ minutes on any stove,    │ │ even in gloves, and has  │ │                          │
  │ and nests inside… More>  │ │ stood through… More>     │ │                          │
  │                          │ │                          │ │                          │
  │ [$24] [In stock]         │ │ [$610] [2 left]          │ │ [$12] [In stock]         │
  │                          │ │ [Free delivery]…         │ │                          │
  └──────────────────────────┘ └──────────────────────────┘ └──────────────────────────┘
  Search results for: folds gales wet
  ┌──────────────────────────┐ ┌──────────────────────────┐ ┌──────────────────────────┐
  │ Camp kettle              │ │ Four-season expedition   │ │ Wool socks               │
  │                          │ │ tent with two porches,…  │ │                          │
  │                          │ │                          │ │                          │
  │ …inside our largest pot. │ │ …in five minutes, even   │ │ Warm when wet.           │
  │ Its handle stays cool    │ │ in gloves, and has stood │ │                          │
  │ and folds flat… More>    │ │ through gales on… More>  │ │                          │
  │                          │ │                          │ │                          │
  │ [$24] [In stock]         │ │ [$610] [2 left]          │ │ [$12] [In stock]         │
  │                          │ │ [Free delivery]…         │ │                          │
  └──────────────────────────┘ └──────────────────────────┘ └──────────────────────────┘
  """

test "the demo prints its cards alone, pinned, aligned and as search results" {
  var stdout = FakeStdout.new()
  code = with Console = edit stdout, Log = FakeLog.new() { main() }
  expect code == 0
  expect stdout.out.utf8_lossy() == "{expected}\n"
}
