// Counts a child's chances and misses at each phonics skill, and judges which to teach.
import ./attempts { Step }
import ./confusions
import ./patterns { Example }
import ./reading { Word }
import ./rules { Rules }
import ./scoring { Finding }
import ./skills { Skill }

// A whole attempt that the child made unaided.
type Try = right | changed_ending | wrong(Text)

fn as_try(step: Step, printed: Str) -> Try? {
  match step {
    :right => :right
    :wrong(attempt) if not attempt.is_part => match confusions.compare(printed, attempt) {
      :guess => none
      :changed_ending(_) => :changed_ending
      :misread(_) => :wrong(attempt.said)
    }
    :wrong(_) | :unclear | :unwritten | :omitted | :started | :repeated | :told | :prompted => none
  }
}

fn tries_at(word: Word) -> List<Try> {
  if word.steps.all(step => step is :repeated) { return [:right] }
  help = word.steps.find_where(step => step is :told | :prompted) else word.steps.size
  word.steps[..help].filter_map(step => as_try(step, word.printed))
}

// One word's chance at one skill. If it was missed, `miss` is the first try that did so.
pub data Chance { skill: Skill, miss: Example? }

spec fn is_missed(skill: Skill, printed: Str, tries: [Try]) -> Bool {
  any tried in tries {
    tried is :wrong(said) and skills.is_lacking(skill, printed, said)
  }
}

fn first_miss(skill: Skill, printed: Str, tries: [Try]) -> Example? {
  claim (result is not none) == is_missed(skill, printed, tries)

  for tried in tries {
    if tried is :wrong(said) and skills.is_lacking(skill, printed, said) {
      return Example { printed, said }
    }
  }

  none
}

fn chances_at(word: Word) -> List<Chance> {
  // A word is at most one chance at a skill, however many tries it takes.
  claim every at, chance in result {
    every before in 0..at { result[before].skill != chance.skill }
  }

  // A word with a try is a chance at each of its skills, unless it's a name, and at no others.
  claim every skill: Skill {
    result.any(chance => chance.skill == skill)
      == (word.name is none and tries_at(word).size > 0 and skills.in_word(word.printed).has(skill))
  }

  // Any try may miss it, and nothing else does.
  claim every chance in result {
    (chance.miss is not none) == is_missed(chance.skill, word.printed, tries_at(word))
  }

  if word.name is not none { return [] }
  tries = tries_at(word)
  if tries.is_empty() { return [] }
  skills.in_word(word.printed)
    .map(skill => Chance { skill, miss: first_miss(skill, word.printed, tries) })
}

// Rule 12 in NOTES.md: what follows the teacher's help at a word changes none of its chances or
// misses.
pub proof fn nothing_after_help_counts(a: Word, b: Word, help: Size) {
  require help < a.steps.size, help < b.steps.size
  require a.steps[help] is :told | :prompted, b.steps[help] is :told | :prompted
  require a.steps[..help] == b.steps[..help], a.printed == b.printed, a.name == b.name
  claim chances_at(a) == chances_at(b)
}

fn chances_in(finding: Finding) -> List<Chance> {
  if finding.event is :word(word) { chances_at(word) } else { [] }
}

pub fn chances(findings: [Finding]) -> List<Chance> { findings.flat_map(chances_in) }

pub fn misses(finding: Finding, skill: Skill) -> Bool {
  chances_in(finding).any(chance => chance.skill == skill and chance.miss is not none)
}

// These are in the order that they're reported.
pub type Verdict = teach | unsure | secure

const min_chances_to_be_secure = 5
const min_misses_to_teach = 2

fn verdict(missed: Size, chances: Size, rules: Rules) -> Verdict {
  if 100 * (chances - missed) >= rules.secure_from * chances {
    if chances >= min_chances_to_be_secure { :secure } else { :unsure }
  } else {
    if missed >= min_misses_to_teach { :teach } else { :unsure }
  }
}

// How a child did at one skill. No two examples are the same.
pub data Standing {
  skill: Skill,
  missed: Size,
  chances: Size,
  verdict: Verdict,
  examples: List<Example>,
}

fn standing(skill: Skill, all: [Chance], rules: Rules) -> Standing {
  claim result.skill == skill
  claim every chance in all {
    if chance.skill == skill and chance.miss is not none { result.missed > 0 }
  }

  count = all.count(chance => chance.skill == skill)
  missed = all.filter_map(chance => if chance.skill == skill { chance.miss } else { none })
  Standing {
    skill,
    missed: missed.size,
    chances: count,
    verdict: verdict(missed.size, count, rules),
    examples: patterns.distinct_examples(missed),
  }
}

// Returns the skills that are secure or were missed, with the most pressing first. The chances may
// come from several readings.
pub fn standings(all: [Chance], rules: Rules) -> List<Standing> {
  claim every row in result {
    row.chances == all.count(chance => chance.skill == row.skill)
      and row.missed == all.count(chance => chance.skill == row.skill and chance.miss is not none)
      and row.missed <= row.chances
  }

  claim every row in result {
    is_short = 100 * row.missed > (100 - rules.secure_from) * row.chances
    (row.verdict is :secure) == (row.chances >= 5 and not is_short)
      and (row.verdict is :teach) == (row.missed >= 2 and is_short)
  }

  // No miss goes unreported.
  claim every chance in all {
    if chance.miss is not none {
      any row in result { row.skill == chance.skill }
    }
  }

  var met = Set<Skill>()
  for at, chance in all {
    invariant every done in all[..at] { met.has(done.skill) }

    met.add(chance.skill)
  }

  met
    .map(skill => standing(skill, all, rules))
    .filter(row => row.verdict == :secure or row.missed > 0)
    .sorted_by(row => (Int(row.verdict), -row.missed, row.skill.label()))
}

// Chances and misses go by what happened, and not by what it cost.
pub proof fn chances_go_by_the_events(a: [Finding], b: [Finding]) {
  require a.size == b.size, every at in 0..a.size { a[at].event == b[at].event }
  claim if chances(a) returns first and chances(b) returns second { first == second }

  if chances(a) returns _ and chances(b) returns _ { flat_map_same(a, chances_in, b, chances_in) }
}
