import ./prices { Price }

fn store_of(lengths: [Int]) -> Store {
  var store = Store.new()
  for length in lengths { store.add(List.filled(length + 1, u16(300))) }
  store
}

fn room_for(shortest_steps: u16, limits: Limits = Limits {}) -> Room {
  list = [600, shortest_steps].map(length_cm => Price { length_cm, min_top_mm: 0, value: 1 })
  limits.room(prices.bands(list, 1))
}

test "a piece ends when it's full, and a long stem is one by itself" {
  room = room_for(2, Limits { stem_logs: 3, piece_logs: 5 })
  expect split(store_of([4, 6, 1, 7, 0, 6, 5]), room) == [
    Piece { section: 0, from: 0, to: 2, steps: 10 },
    Piece { section: 0, from: 2, to: 3, steps: 1 },
    Piece { section: 0, from: 3, to: 4, steps: 7, is_long: true },
    Piece { section: 0, from: 4, to: 6, steps: 6 },
    Piece { section: 0, from: 6, to: 7, steps: 5 },
  ]
}

test "a mill's list leaves each section whole, even with one very tall tree" {
  store = store_of([900] + List.filled(4199, 220))
  expect split(store, room_for(20)) == [
    Piece { section: 0, from: 0, to: 4096, steps: 900 + 4095 * 220 },
    Piece { section: 1, from: 4096, to: 4200, steps: 104 * 220 },
  ]
}

test "stems only share a piece within the limits" (
  lengths: List<u8>,
  stem_logs: u8,
  piece_logs: u8,
) {
  room = room_for(each(1, 3), Limits { stem_logs, piece_logs })
  for piece in split(store_of(lengths.map(length => Int(length))), room) {
    inside = lengths[piece.from..piece.to]
    expect piece.steps == inside.sum(length => Int(length))
    expect piece.is_long == inside.any(length => length > room.stem)
    expect inside.size <= 1 or (piece.steps <= room.piece and not piece.is_long)
  }
}

fn round_of(lengths: [Size]) -> Size {
  long = lengths.map(steps => Piece { section: 0, from: 0, to: 1, steps, is_long: true })
  round_size(long, Room { stem: 0, piece: 10, round: 160 })
}

test "a round has the pieces that fit, and at least one" {
  expect round_of(List.filled(20, 1)) == 16 and round_of([1, 1, 1]) == 3
  expect round_of([100, 60, 1]) == 2 and round_of([1, 160]) == 1 and round_of([999, 0]) == 1
}
