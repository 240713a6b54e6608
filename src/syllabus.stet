// The records of a student's own file that are still to be set, and the exercises on them.
import ./c_types { CType, Definition }
import ./exercise { Exercise, Question }
import ./posing { are_well_posed }
import ./probe { Probe, tells_apart }
import ./rules { Rules }

pub type Syllabus { pub readonly waiting: List<Definition> }

pub fn Syllabus.new(take records: List<Definition>) -> Syllabus { Syllabus { waiting: records } }

pub fn Syllabus.take_next(edit self) -> Probe {
  require not @waiting.is_empty()
  claim result.exercise == exercise_on((old @waiting)[0]) and result.told_apart == []
  claim @waiting == (old @waiting)[1..]

  Probe(exercise_on(@waiting.remove(0)), [])
}

// Takes the first record that tells all the suspects apart, if there is one. Only the questions
// that its exercise keeps count, since the student never answers the others.
pub fn Syllabus.take_follow_up(edit self, suspects: [Rules]) -> Probe? {
  spec before = old @waiting
  claim match result {
    some(chosen) => chosen.told_apart == suspects and any at in 0..before.size {
      chosen.exercise == exercise_on(before[at])
        and @waiting == before[..at] + before[at + 1..]
        and every earlier in 0..at { not tells_apart(exercise_on(before[earlier]), suspects) }
    }
    none => @waiting == before
      and every record in before { not tells_apart(exercise_on(record), suspects) }
  }

  for at in 0..@waiting.size {
    trial = Probe(exercise_on(@waiting[at]), suspects)
    if trial.told_apart.size == suspects.size {
      _ = @waiting.remove(at)
      return trial
    }
  }

  none
}

pub spec fn is_short_and_ends_with_size(questions: [Question]) -> Bool {
  questions.size <= 6 and questions.last() is some(:total_size)
}

pub fn exercise_on(definition: Definition) -> Exercise {
  claim result.record == definition.record and result.name == definition.name
  claim are_well_posed(result.questions, result.record)
  claim is_short_and_ends_with_size(result.questions)

  questions = shortened(all_questions_on(definition.record))
  Exercise { record: definition.record, questions, name: definition.name }
}

fn all_questions_on(record: CType) -> List<Question> {
  var questions = List<Question>()
  for at, member in record.whole().children() {
    if at > 0 { questions.push(:offset_of(member)) }
    last = member.last_element()
    if last.c_type is :record(_, members) {
      questions.push(:offset_of(last.child(members.size - 1)))
    }
  }

  questions.push(:total_size)
  questions
}

const kept_at_each_end = 3

// Nothing is marked until the last question, and one slip among many would spoil the diagnosis.
fn shortened(take questions: List<Question>) -> List<Question> {
  spec all = old questions
  claim result == if all.size <= 6 { all } else { all[..3] + all[all.size - 3..] }

  if questions.size <= 2 * kept_at_each_end { return questions }
  questions.first_items(kept_at_each_end) + questions.last_items(kept_at_each_end)
}
