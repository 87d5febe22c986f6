// The lemmas behind the claims of `Pack.make`.
part of pack

proof fn no_row_is_left(pool: Pool, sheets: [List<Working>], sheet_count: Count, row: [Working]) {
  require every working: Working {
    if pool.lesson.qualifies(working) {
      pool.holds(working.question) or is_dealt(sheets, working.question)
    }
  }

  require every score: Int { pool.left(score).size < sheet_count }
  claim not could_add(row, sheets, sheet_count, pool.lesson)

  if could_add(row, sheets, sheet_count, pool.lesson) {
    row_fits_level(pool, row, difficulty.of(row[0]))
  }
}

proof fn plan_fills_every_place(
  pool: Pool,
  keep: Int,
  difficulties: [Int],
  counts: [Int],
  sheet_count: Count,
  wanted: Count,
) {
  require are_counts(counts, pool.lesson), keep == min(sheet_count * wanted, Int.max_value())
  require every working: Working {
    if pool.lesson.qualifies(working) { pool.covers(working, keep) }
  }

  require difficulties.size <= wanted
  require every score: Int {
    sheet_count * difficulties.count_of(score) <= pool.left(score).size
  }

  require if difficulties.size < wanted {
    every score: Int {
      pool.left(score).size < sheet_count * difficulties.count_of(score) + sheet_count
        and pool.left(score).size < sheet_count * wanted
    }
  }

  claim difficulties.size == min(places(counts, sheet_count), wanted)

  prove every score: Int {
    difficulties.count_of(score) <= (counts.get(score) else 0) / sheet_count
      and if difficulties.size < wanted {
        difficulties.count_of(score) == (counts.get(score) else 0) / sheet_count
      }
  } by {
    level_has_its_count(pool, keep, score, counts.get(score) else 0)
  }

  prove every score in difficulties { 0 <= score < counts.size }

  places_add_up(difficulties, counts, sheet_count, difficulties.size < wanted)
}

proof fn places_add_up(difficulties: [Int], counts: [Int], sheet_count: Count, is_exact: Bool) {
  require every score, count in counts {
    difficulties.count_of(score) <= count / sheet_count
      and if is_exact { difficulties.count_of(score) == count / sheet_count }
  }

  decreases counts.size

  spec filled = difficulties.count(score => 0 <= score < counts.size)
  claim filled <= places(counts, sheet_count)
  claim if is_exact { filled == places(counts, sheet_count) }

  if counts.size > 0 {
    places_add_up(difficulties, counts[..counts.size - 1], sheet_count, is_exact)
  }
}
