// The command line.
import cli
import ./lesson { Denominator, Lesson, MaxWhole }
import ./mistakes { Mistake }
import ./pack { Count }
import ./pages { KeyStyle }
import ./skills { Skill }

// Prints fraction worksheets that need only the skills a class has learned, with worked answers.
pub type Command =
  | make(Options)  // print worksheets and their answer keys
  // list the changes that would make short sheets longer. --seed and --key have no effect
  | advise(Options)
  | skills    // list the skills
  | mistakes  // list the mistaken methods, which get no question right unless they're ignored

pub Command is cli.Cli

pub data Options {
  skills: Skills,         // the skills that the class has learned, as in subtract,borrow
  focus: Skill,           // the skill that every question practices
  questions: Count = 20,  // on each worksheet
  sheets: Count = 3,      // how many worksheets to print
  // those allowed in a question and in its working, as in 2-6,8
  denominators: Denominators = Denominators { list: [2, 3, 4, 5, 6, 8, 10, 12] },
  // those also allowed after the question, in the working and the answer, as in 2-36
  working_denominators: Denominators?,
  max_whole: MaxWhole = 9,  // the largest whole number in a question
  seed: Int?,               // the set number of worksheets to print again
  // the mistakes that may get a question right, as in ten_borrowed,ten_carried. The key says where
  ignore_mistakes: Mistakes?,
  // a worked key has every step, and --key short has just the answers, as in 6 − 3/4 = 5 1/4
  key: KeyStyle = :worked,
} where skills.list.has(focus), "--focus has to be one of --skills"

pub Options is cli.Cli {
  skills as "--skills LIST",
  focus as "--focus SKILL",
  denominators as "--denominators LIST",
  working_denominators as "--working-denominators LIST",
  ignore_mistakes as "--ignore-mistakes LIST",
  key as "--key STYLE"
}

pub spec fn Options.asks_for(self, lesson: Lesson) -> Bool {
  lesson.focus == @focus
    and lesson.max_whole == @max_whole
    and (every skill: Skill { lesson.skills.has(skill) == @skills.list.has(skill) })
    and (every bottom: Int {
      lesson.denominators.has(bottom) == @denominators.list.has(bottom)
    })
    and (every bottom: Int {
      lesson.working_denominators.has(bottom)
        == (@working_denominators is some(more) and more.list.has(bottom))
    })
    and (every mistake: Mistake {
      lesson.ignored.has(mistake) == (@ignore_mistakes is some(named) and named.list.has(mistake))
    })
}

pub fn Options.lesson(self) -> Lesson {
  claim @asks_for(result)

  Lesson {
    skills: Set.of(@skills.list),
    focus: @focus,
    denominators: Set.of(@denominators.list),
    max_whole: @max_whole,
    ignored: if @ignore_mistakes is some(named) { Set.of(named.list) } else { Set() },
    working_denominators: if @working_denominators is some(more) {
      Set.of(more.list)
    } else {
      Set()
    },
  }
}

pub data Skills { list: List<Skill> }

pub Skills is Shown {
  fn text(self) -> Text { @list.map(skill => skill.name).join(",") }
}

pub Skills is FromText {
  misfit = "has to be names that `worksheets skills` lists, with commas between them"

  fn read(text: Str) -> Skills? {
    var list = List<Skill>()
    for name in text.split(',') { list.push(try Skill.from_name(name.trim())) }
    Skills { list }
  }
}

pub data Mistakes { list: List<Mistake> }

pub Mistakes is Shown {
  fn text(self) -> Text { @list.map(mistake => mistake.name).join(",") }
}

pub Mistakes is FromText {
  misfit = "has to be names that `worksheets mistakes` lists, with commas between them"

  fn read(text: Str) -> Mistakes? {
    var list = List<Mistake>()
    for name in text.split(',') { list.push(try Mistake.from_name(name.trim())) }
    Mistakes { list }
  }
}

pub data Denominators { list: List<Int> }

pub Denominators is Shown {
  fn text(self) -> Text { @list.map(bottom => "{bottom}").join(",") }
}

pub Denominators is FromText {
  misfit = "has to be numbers or ranges from 2 to 100, as in 2-6,8,10"

  fn read(text: Str) -> Denominators? {
    var list = List<Int>()
    for item in text.split(',') {
      (first, last) = item.cut('-')
      low = try read_denominator(first)
      high = try read_denominator(last else first)
      if low > high { return none }
      for bottom in low..=high { list.push_unique(bottom) }
    }

    Denominators { list }
  }
}

fn read_denominator(text: Str) -> Denominator? { Denominator.of(try text.trim().to_int()) }
