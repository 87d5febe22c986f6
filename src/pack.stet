// Deals the qualifying questions into worksheets that match.
part promises/pack, proofs/pack

import random
import ./counting { are_counts, is_length, places }
import ./difficulty
import ./lesson { Lesson }
import ./numbers { Calculation }
import ./pool { Pool, level_has_its_count, row_fits_level }
import ./repeats { all_differ, has_question }
import ./working { Working }

pub type Count = Int where it >= 1, "has to be at least 1"

pub type Pack {
  pub readonly lesson: Lesson,
  pub readonly sheets: List<List<Working>>,
  pub readonly difficulties: List<Int>,  // of each question on a sheet
  pub readonly qualifying: Int,          // how many there were to choose from
}
  claim every sheet in @sheets { follows(sheet, @lesson, @difficulties) }
  claim @difficulties.is_sorted()

  // No question appears twice, on one sheet or on two.
  claim has_no_repeats(@sheets)

spec fn has_no_repeats(sheets: [List<Working>]) -> Bool {
  every number, sheet in sheets {
    all_differ(sheet) and every earlier in 0..number {
      every working in sheet { not has_question(sheets[earlier], working.question) }
    }
  }
}

spec fn is_dealt(sheets: [List<Working>], question: Calculation) -> Bool {
  any sheet in sheets { has_question(sheet, question) }
}

spec fn follows(sheet: [Working], lesson: Lesson, difficulties: [Int]) -> Bool {
  sheet.size == difficulties.size and every at, working in sheet {
    lesson.qualifies(working) and difficulty.of(working) == difficulties[at]
  }
}

// Whether the row has a new question for each sheet, all different and of one difficulty.
spec fn could_add(
  row: [Working],
  sheets: [List<Working>],
  sheet_count: Int,
  lesson: Lesson,
) -> Bool {
  row.size == sheet_count and all_differ(row) and every working in row {
    lesson.qualifies(working)
      and not is_dealt(sheets, working.question)
      and difficulty.of(working) == difficulty.of(row[0])
  }
}

// No difficulty has a question for every sheet.
pub data TooFew { qualifying: Int }

// Each sheet gets `wanted` questions, or as many as can be matched on all the sheets.
pub fn Pack.make(lesson: Lesson, sheet_count: Count, wanted: Count, seed: Int) -> Pack {
  claim if succeeds {
    identical(result.lesson, lesson) and result.sheets.size == sheet_count
  }

  claim if succeeds { 1 <= result.difficulties.size <= wanted }

  // The sheets are short, or there are none, only if they can't all take one more question.
  claim if succeeds and result.difficulties.size < wanted {
    every row: List<Working> { not could_add(row, result.sheets, sheet_count, lesson) }
  }

  claim if fails {
    every row: List<Working> { not could_add(row, [], sheet_count, lesson) }
  }

  // The length follows from the number of questions at each difficulty, whatever the seed.
  claim every length: Int {
    if is_length(length, lesson, sheet_count, wanted) {
      length == if succeeds { result.difficulties.size } else { 0 }
    }
  }

  var rng = random.new(seed)

  // One difficulty may have to fill every sheet. If that's more than can be counted, keep them all.
  keep = sheet_count.saturating_mul(wanted)
  var pool = Pool.gather(lesson, keep, edit rng)
  qualifying = pool.counts().sum()
  difficulties = plan(pool, sheet_count, wanted)
  prove every counts: List<Int> {
    if are_counts(counts, lesson) {
      difficulties.size == min(places(counts, sheet_count), wanted)
    }
  } by {
    plan_fills_every_place(pool, keep, difficulties, counts, sheet_count, wanted)
  }

  if difficulties.is_empty() {
    prove every row: List<Working> { not could_add(row, [], sheet_count, lesson) } by {
      no_row_is_left(pool, [], sheet_count, row)
    }

    fail TooFew { qualifying }
  }

  sheets = deal(edit pool, difficulties, sheet_count)
  if difficulties.size < wanted {
    prove every row: List<Working> { not could_add(row, sheets, sheet_count, lesson) } by {
      no_row_is_left(pool, sheets, sheet_count, row)
    }
  }

  Pack { lesson, sheets, difficulties, qualifying }
}

// The difficulty of each question on a sheet.
fn plan(pool: Pool, sheet_count: Count, wanted: Count) -> List<Int> {
  claim result.is_sorted() and result.size <= wanted
  claim every score: Int {
    sheet_count * result.count_of(score) <= pool.left(score).size
  }

  claim if result.size < wanted {
    every score: Int {
      pool.left(score).size < sheet_count * result.count_of(score) + sheet_count
        and pool.left(score).size < sheet_count * wanted
    }
  }

  spread(pool.stock().map(count => count / sheet_count), wanted)
}

fn deal(edit pool: Pool, difficulties: [Int], sheet_count: Count) -> List<List<Working>> {
  proved require every score: Int {
    sheet_count * difficulties.count_of(score) <= pool.left(score).size
  }

  claim every score: Int {
    pool.left(score).size
      == (old pool).left(score).size - sheet_count * difficulties.count_of(score)
  }

  claim every question: Calculation {
    if (old pool).holds(question) { pool.holds(question) or is_dealt(result, question) }
  }

  claim identical(pool.lesson, old pool.lesson)
  claim result.size == sheet_count and has_no_repeats(result)
  claim every sheet in result { follows(sheet, pool.lesson, difficulties) }

  var sheets = List<List<Working>>()
  for done in 0..sheet_count {
    invariant every score: Int {
      pool.left(score).size == (old pool).left(score).size - done * difficulties.count_of(score)
    }

    sheets.push(deal_sheet(edit pool, difficulties))
  }

  sheets
}

fn deal_sheet(edit pool: Pool, difficulties: [Int]) -> List<Working> {
  proved require every score: Int { difficulties.count_of(score) <= pool.left(score).size }
  claim never panics
  claim every score: Int {
    pool.left(score).size == (old pool).left(score).size - difficulties.count_of(score)
  }

  claim identical(pool.lesson, old pool.lesson)
  claim follows(result, pool.lesson, difficulties)
  claim all_differ(result)
  claim every question: Calculation {
    not (pool.holds(question) and has_question(result, question))
  }

  claim every question: Calculation {
    (old pool).holds(question) == (pool.holds(question) or has_question(result, question))
  }

  var sheet = List<Working>()
  for done, score in difficulties {
    invariant every other: Int {
      pool.left(other).size == (old pool).left(other).size - difficulties[..done].count_of(other)
    }

    invariant follows(sheet, pool.lesson, difficulties[..done])
    invariant every question: Calculation {
      not (pool.holds(question) and has_question(sheet, question))
    }

    sheet.push(pool.draw(score) else panic("the pool keeps enough for every sheet"))
  }

  sheet
}

// Chooses a difficulty for each question on a sheet, as evenly as possible. `room[score]` is how
// many questions of that difficulty a sheet can have.
fn spread(room: [Int], wanted: Count) -> List<Int> {
  claim result.is_sorted() and result.size <= wanted
  claim every score: Int { result.count_of(score) <= room_at(room, score) }
  claim if result.size < wanted {
    every score: Int { result.count_of(score) == room_at(room, score) }
  }

  var chosen = List<Int>(), round = 0
  while chosen.size < wanted {
    invariant every score: Int { chosen.count_of(score) <= min(room_at(room, score), round) }
    invariant if chosen.size < wanted {
      every score: Int { chosen.count_of(score) == min(room_at(room, score), round) }
    }

    var open = List<Int>()
    for score, limit in room {
      invariant every other: Int {
        open.count_of(other) == Int(other < score and room_at(room, other) > round)
      }

      if limit > round { open.push(score) }
    }

    if open.is_empty() { break }

    // The last round may not reach every difficulty, so it takes them at even intervals.
    chosen.append(evenly_spaced(open, min(wanted - chosen.size, open.size)))
    round += 1
  }

  chosen.sorted()
}

spec fn room_at(room: [Int], score: Int) -> Int { max(room.get(score) else 0, 0) }

fn evenly_spaced(scores: [Int], count: Int) -> List<Int> {
  require 1 <= count <= scores.size
  claim result.size == count
  claim every score: Int { result.count_of(score) <= scores.count_of(score) }
  claim if count == scores.size { result == scores }

  var picked = List<Int>()
  spec var passed = 0  // Each pick is past the one before, so no score is picked twice.
  for at in 0..count {
    invariant passed <= (2 * at + 1) * scores.size / (2 * count)
    invariant every score: Int { picked.count_of(score) <= scores[..passed].count_of(score) }

    position = (2 * at + 1) * scores.size / (2 * count)
    prove every score: Int {
      scores[..passed].count_of(score) <= scores[..position].count_of(score)
    }

    picked.push(scores[position])
    spec passed = position + 1
  }

  picked
}

// The length of the sheets that `Pack.make` deals, if this many questions qualify at each
// difficulty. It's 0 if there would be none.
pub fn length_for(counts: [Int], sheet_count: Count, wanted: Count) -> Int {
  claim result == min(places(counts, sheet_count), wanted)

  min(counts.sum(count => count / sheet_count), wanted)
}
