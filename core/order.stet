// Puts stems of like length and thickness together. A group takes as long as its longest stem, and
// longer still if its stems are in very different bands.

// Stems are sorted by length into strips of this many, and each strip by its butts.
const strip_size = 256

const bucket_count = 512

// Returns the stems' places in that order.
pub fn alike_together(lengths: [Size], butts_mm: [u16]) -> List<u16> {
  require lengths.size == butts_mm.size, lengths.size <= u16.max_value()

  length_ranks = rough_ranks(lengths)
  var by_butt = List.filled(lengths.size, u16(0))
  for place, rank in rough_ranks(butts_mm.map(butt_mm => Size(butt_mm))) {
    by_butt[rank] = u16(place)
  }

  var order = List.filled(lengths.size, u16(0))
  var next = List.filled_by(lengths.size.ceil_div(strip_size), strip => strip * strip_size)
  for place in by_butt {
    edit at = next[length_ranks[place] / strip_size]
    order[at] = place
    at += 1
  }

  order
}

// Returns where each number would go in a sort by its highest bits.
fn rough_ranks(numbers: [Size]) -> List<u16> {
  shift = ((numbers.max() else 0) / bucket_count).bit_width()
  var next = [u16(0); bucket_count]
  for number in numbers { next[number >> shift] += 1 }

  var before = u16(0)
  for edit count in next { (count, before) = (before, before + count) }

  numbers.map(number => {
    next[number >> shift] += 1
    next[number >> shift] - 1
  })
}
