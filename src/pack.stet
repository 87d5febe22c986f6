// Deals the qualifying questions into worksheets that match.
import random
import ./difficulty
import ./lesson { Lesson }
import ./numbers { Calculation }
import ./pool { Pool, all_differ, could_set, has_question }
import ./working { Working }

pub type Count = Int where it >= 1, "has to be at least 1"

pub type Pack {
  pub readonly lesson: Lesson,
  pub readonly sheets: List<List<Working>>,
  pub readonly difficulties: List<Int>,  // of each question on a sheet
  pub readonly qualifying: Int,          // how many there were to choose from
}
  claim every sheet in @sheets { follows(sheet, @lesson, @difficulties) }
  claim @difficulties.is_sorted()

  // No question appears twice, on one sheet or on two.
  claim has_no_repeats(@sheets)

spec fn has_no_repeats(sheets: [List<Working>]) -> Bool {
  every number, sheet in sheets {
    all_differ(sheet) and every earlier in 0..number {
      every working in sheet { not has_question(sheets[earlier], working.question) }
    }
  }
}

spec fn is_dealt(sheets: [List<Working>], question: Calculation) -> Bool {
  any sheet in sheets { has_question(sheet, question) }
}

spec fn follows(sheet: [Working], lesson: Lesson, difficulties: [Int]) -> Bool {
  sheet.size == difficulties.size and every at, working in sheet {
    could_set(lesson, working) and difficulty.of(working) == difficulties[at]
  }
}

// No difficulty has a question for every sheet.
pub data TooFew { qualifying: Int }

// Each sheet gets `wanted` questions, or as many as can be matched on all the sheets.
pub fn Pack.make(lesson: Lesson, sheet_count: Count, wanted: Count, seed: Int) -> Pack {
  claim if succeeds {
    identical(result.lesson, lesson) and result.sheets.size == sheet_count
  }

  var rng = random.new(seed)

  // One difficulty may have to fill every sheet. If that's more than can be counted, keep them all.
  var pool = Pool.gather(lesson, sheet_count.saturating_mul(wanted), edit rng)
  counts = pool.counts()
  difficulties = spread(counts.map(count => count / sheet_count), wanted)
  if difficulties.is_empty() { fail TooFew { qualifying: counts.sum() } }

  sheets = deal(edit pool, difficulties, sheet_count)
  Pack { lesson, sheets, difficulties, qualifying: counts.sum() }
}

fn deal(edit pool: Pool, difficulties: [Int], sheet_count: Count) -> List<List<Working>> {
  claim identical(pool.lesson, old pool.lesson)
  claim result.size == sheet_count and has_no_repeats(result)
  claim every sheet in result { follows(sheet, pool.lesson, difficulties) }

  var sheets = List<List<Working>>()
  for done in 0..sheet_count {
    invariant identical(pool.lesson, old pool.lesson)
    invariant sheets.size == done and has_no_repeats(sheets)
    invariant every sheet in sheets { follows(sheet, pool.lesson, difficulties) }
    invariant every question: Calculation {
      not (pool.holds(question) and is_dealt(sheets, question))
    }

    invariant every question: Calculation {
      (old pool).holds(question) == (pool.holds(question) or is_dealt(sheets, question))
    }

    sheets.push(deal_sheet(edit pool, difficulties))
  }

  sheets
}

fn deal_sheet(edit pool: Pool, difficulties: [Int]) -> List<Working> {
  claim identical(pool.lesson, old pool.lesson)
  claim follows(result, pool.lesson, difficulties)
  claim all_differ(result)
  claim every question: Calculation {
    not (pool.holds(question) and has_question(result, question))
  }

  claim every question: Calculation {
    (old pool).holds(question) == (pool.holds(question) or has_question(result, question))
  }

  var sheet = List<Working>()
  for done, score in difficulties {
    invariant identical(pool.lesson, old pool.lesson)
    invariant follows(sheet, pool.lesson, difficulties[..done])
    invariant all_differ(sheet)
    invariant every question: Calculation {
      not (pool.holds(question) and has_question(sheet, question))
    }

    invariant every question: Calculation {
      (old pool).holds(question) == (pool.holds(question) or has_question(sheet, question))
    }

    sheet.push(pool.draw(score) else panic("the pool keeps enough for every sheet"))
  }

  sheet
}

// Chooses a difficulty for each question on a sheet, as evenly as possible. `room[score]` is how
// many questions of that difficulty a sheet can have.
fn spread(room: [Int], wanted: Count) -> List<Int> {
  claim result.is_sorted()

  var chosen = List<Int>(), round = 0
  while chosen.size < wanted {
    var open = List<Int>()
    for score, limit in room {
      if limit > round { open.push(score) }
    }

    if open.is_empty() { break }

    // The last round may not reach every difficulty, so it takes them at even intervals.
    taken = min(wanted - chosen.size, open.size)
    for at in 0..taken { chosen.push(open[(2 * at + 1) * open.size / (2 * taken)]) }
    round += 1
  }

  chosen.sorted()
}

// A repeat is noticed on the same sheet or another, even turned around, and nothing else is one.
pub proof fn repeats_are_noticed(one: Working, other: Working) {
  spec (a, b) = (one.question, other.question)
  spec is_turned = a.left == b.right and a.right == b.left and a.operation == b.operation
  spec is_repeat = a == b or (is_turned and a.operation is :add | :multiply)
  claim has_no_repeats([[one], [other]]) == not is_repeat
  claim has_no_repeats([[one, other]]) == not is_repeat
}
