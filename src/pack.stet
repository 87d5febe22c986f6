// Deals the qualifying questions into worksheets that match.
import random
import ./difficulty
import ./lesson { Lesson }
import ./numbers { Calculation }
import ./pool { Pool }
import ./working { Working }

pub type Count = Int where it >= 1, "has to be at least 1"

pub type Pack {
  pub readonly lesson: Lesson,
  pub readonly sheets: List<List<Working>>,
  pub readonly difficulties: List<Int>,  // of each question on a sheet
  pub readonly qualifying: Int,          // how many there were to choose from
}
  claim every sheet in @sheets { follows(sheet, @lesson, @difficulties) }
  claim @difficulties.is_sorted()
  claim not has_repeats(@sheets)

spec fn follows(sheet: [Working], lesson: Lesson, difficulties: [Int]) -> Bool {
  sheet.size == difficulties.size and every at, working in sheet {
    lesson.qualifies(working) and difficulty.of(working) == difficulties[at]
  }
}

// No difficulty has a question for every sheet.
pub data TooFew { qualifying: Int }

// Each sheet gets `wanted` questions, or as many as can be matched on all the sheets.
pub fn Pack.make(lesson: Lesson, sheet_count: Count, wanted: Count, seed: Int) -> Pack {
  claim if succeeds {
    identical(result.lesson, lesson) and result.sheets.size == sheet_count
  }

  var rng = random.new(seed)

  // One difficulty may have to fill every sheet. If that's more than can be counted, keep them all.
  var pool = Pool.gather(lesson, sheet_count.saturating_mul(wanted), edit rng)
  counts = pool.counts()
  difficulties = spread(counts.map(count => count / sheet_count), wanted)
  if difficulties.is_empty() { fail TooFew { qualifying: counts.sum() } }

  var sheets = List<List<Working>>()
  for _ in 0..sheet_count { sheets.push(deal_sheet(edit pool, difficulties)) }

  if has_repeats(sheets) { panic("a question was dealt twice") }
  Pack { lesson, sheets, difficulties, qualifying: counts.sum() }
}

fn deal_sheet(edit pool: Pool, difficulties: [Int]) -> List<Working> {
  claim identical(pool.lesson, old pool.lesson)
  claim follows(result, pool.lesson, difficulties)

  var sheet = List<Working>()
  for score in difficulties {
    sheet.push(pool.draw(score) else panic("the pool keeps enough for every sheet"))
  }

  sheet
}

// Chooses a difficulty for each question on a sheet, as evenly as possible. `room[score]` is how
// many questions of that difficulty a sheet can have.
fn spread(room: [Int], wanted: Count) -> List<Int> {
  claim result.is_sorted()

  var chosen = List<Int>(), round = 0
  while chosen.size < wanted {
    var open = List<Int>()
    for score, limit in room {
      if limit > round { open.push(score) }
    }

    if open.is_empty() { break }

    // The last round may not reach every difficulty, so it takes them at even intervals.
    taken = min(wanted - chosen.size, open.size)
    for at in 0..taken { chosen.push(open[(2 * at + 1) * open.size / (2 * taken)]) }
    round += 1
  }

  chosen.sorted()
}

// A sum or a product that's only turned around counts as a repeat.
fn has_repeats(sheets: [List<Working>]) -> Bool {
  var seen = Set<Calculation>()
  for sheet in sheets {
    for working in sheet {
      question: Calculation = working.question
      if seen.has(question) { return true }
      seen.add(question)
      if question.operation is :add | :multiply {
        seen.add(Calculation { ..question, left: question.right, right: question.left })
      }
    }
  }

  false
}
