// Puts stems of like length and thickness together. A group takes as long as its longest stem, and
// longer still if its stems are in very different bands.

part proofs/order

// Stems are sorted by length into strips of this many, and each strip by its butts.
const strip_size = 256

const bucket_count = 512

// Whether each number from 0 up to the size comes exactly once.
pub spec fn is_order(places: [u16]) -> Bool {
  (every place in places { place < places.size }) and places.all_distinct(place => place)
}

// Returns the stems' places in that order.
pub fn alike_together(lengths: [Size], butts_mm: [u16]) -> List<u16> {
  require lengths.size == butts_mm.size, lengths.size <= u16.max_value()
  claim result.size == lengths.size and is_order(result)

  length_ranks = rough_ranks(lengths)
  var by_butt = List.filled(lengths.size, u16(0))
  butt_ranks = rough_ranks(butts_mm.map(butt_mm => Size(butt_mm)))
  for place, rank in butt_ranks { by_butt[rank] = u16(place) }

  proof inverse_is_order(butt_ranks, by_butt)
  spec ranks = by_butt.map(place => length_ranks[place])
  proof strips_have_room(ranks)

  var order = List.filled(lengths.size, u16(0))
  var next = List.filled_by(lengths.size.ceil_div(strip_size), strip => strip * strip_size)
  for done, place in by_butt {
    invariant every strip in 0..next.size { next[strip] == next_in_strip(ranks, strip, done) }
    invariant every earlier in 0..done { order[spot(ranks, earlier)] == by_butt[earlier] }

    edit at = next[length_ranks[place] / strip_size]
    order[at] = place
    at += 1
  }

  proof scatter_is_order(by_butt, range_list(0, ranks.size).map(i => spot(ranks, i)), order)
  order
}

// Returns where each number would go in a sort by its highest bits.
fn rough_ranks(numbers: [Size]) -> List<u16> {
  require numbers.size <= u16.max_value()
  claim result.size == numbers.size and is_order(result)

  shift = ((numbers.max() else 0) / bucket_count).bit_width()
  spec keys = numbers.map(number => number >> shift)
  var next = [u16(0); bucket_count]
  for number in numbers { next[number >> shift] += 1 }

  var before = u16(0)
  for bucket, edit count in next {
    invariant before == between(keys, 0, bucket, keys.size)
    invariant every key in 0..bucket_count {
      next[key]
        == if key < bucket {
          between(keys, 0, key, keys.size)
        } else {
          between(keys, key, key + 1, keys.size)
        }
    }

    proof ranges_join(keys, 0, bucket, bucket + 1, keys.size)
    (count, before) = (before, before + count)
  }

  var ranks = List.filled(numbers.size, u16(0))
  for done, number in numbers {
    invariant every key in 0..bucket_count {
      next[key] == between(keys, 0, key, keys.size) + between(keys, key, key + 1, done)
    }

    proof rank_is_in_its_bucket(keys, done, keys[done] + 1)
    ranks[done] = next[number >> shift]
    next[number >> shift] += 1
  }

  proof ranks_are_an_order(keys, ranks)
  ranks
}
