import ./prices { Price }

fn store_of(lengths: [Int]) -> Store {
  var store = Store.new()
  for length in lengths { store.add(List.filled(length + 1, u16(300))) }
  store
}

fn limits_for(
  store: Store,
  shortest_steps: u16,
  stem_logs: u32 = max_stem_logs,
  piece_logs: u32 = max_piece_logs,
) -> Limits {
  list = [600, shortest_steps].map(length_cm => Price { length_cm, min_top_mm: 0, value: 1 })
  Limits.new(store, prices.bands(list, 1), stem_logs, piece_logs)
}

test "a piece ends when it's full, and a long stem is one by itself" {
  store = store_of([4, 6, 1, 7, 0, 6, 5])
  expect split(store, limits_for(store, 2, stem_logs: 3, piece_logs: 5)) == [
    Piece { section: 0, from: 0, to: 2, steps: 10 },
    Piece { section: 0, from: 2, to: 3, steps: 1 },
    Piece { section: 0, from: 3, to: 4, steps: 7, is_long: true },
    Piece { section: 0, from: 4, to: 6, steps: 6 },
    Piece { section: 0, from: 6, to: 7, steps: 5 },
  ]
}

test "a mill's list leaves each section whole, even with one very tall tree" {
  store = store_of([900] + List.filled(4199, 220))
  expect split(store, limits_for(store, 20)) == [
    Piece { section: 0, from: 0, to: 4096, steps: 900 + 4095 * 220 },
    Piece { section: 1, from: 4096, to: 4200, steps: 104 * 220 },
  ]
}

test "stems only share a piece within the limits" (
  lengths: List<u8>,
  stem_logs: u8,
  piece_logs: u8,
) {
  store = store_of(lengths.map(length => Int(length)))
  shortest: u16 = each(1, 3)
  for piece in split(store, limits_for(store, shortest, stem_logs, piece_logs)) {
    inside = lengths[piece.from..piece.to]
    expect piece.steps == inside.sum(length => Int(length))
    expect piece.is_long == inside.any(length => length > stem_logs * shortest)
    expect inside.size <= 1 or (piece.steps <= piece_logs * shortest and not piece.is_long)
  }
}

fn round_of(lengths: [Size], round_pieces: Int = 16) -> Size {
  long = lengths.map(steps => Piece { section: 0, from: 0, to: 1, steps, is_long: true })
  round_size(long, Limits { stem_steps: 0, piece_steps: 10, round_steps: 160, round_pieces })
}

test "a round has the pieces that fit, and at least one" {
  expect round_of(List.filled(20, 1)) == 16 and round_of([1, 1, 1]) == 3
  expect round_of([100, 60, 1]) == 2 and round_of([1, 160]) == 1 and round_of([999, 0]) == 1
  expect round_of(List.filled(20, 1), 12) == 12
}

test "a round has fewer pieces once a stem that isn't long has over 23,809 readings" {
  (below, above) = (store_of([23_808]), store_of([23_809]))
  expect limits_for(below, 20).round_pieces == 16 and limits_for(above, 20).round_pieces == 12
  expect limits_for(above, 5).round_pieces == 16
}
