// A merge keeps each speech whole, with its name.
import ./merge { merge }
import ./writers { Shape, merged, unflagged }

// What a writer does to a speech, and what they add below it.
data Work { action: Action, added: Added }
type Action = keep | delete | run_on
type Added = nothing | speech(Shape) | blank | approval

fn Work.rows_run_on(self, mark: Str) -> List<Text> {
  if @action is :run_on { ["  {mark} runs on"] } else { [] }
}

fn Work.rows_added(self, mark: Str) -> List<Text> {
  match @added {
    :nothing => []
    :speech(shape) => shape.rows(mark)
    :blank => [""]
    :approval => ["@approve Pip: {mark}"]
  }
}

fn worked_on(old_speeches: [List<Text>], work: [Work], writer: Str) -> List<Text> {
  var texts = List<Text>()
  for at, speech in old_speeches {
    if work[at].action is not :delete { texts.extend(speech) }
    texts.append(work[at].rows_run_on("{writer} {at}") + work[at].rows_added("{writer} {at}"))
  }

  texts
}

test "speeches that are added, left alone or run on all stay whole, with their names" (
  all: List<(Shape, Work, Work)>,
) {
  // A writer who deletes a speech that the other changes has a clash, which is tested elsewhere.
  plan = all.first_items(8).filter(((_, our, their)) => {
    (our.action, their.action) is not ((:delete, :delete | :run_on) | (:run_on, :delete))
  })

  old_speeches = List.filled_by(plan.size, at => plan[at].0.rows("old {at}"))
  ours = worked_on(old_speeches, plan.map(step => step.1), "ours")
  theirs = worked_on(old_speeches, plan.map(step => step.2), "theirs")
  result = merge(old_speeches.flatten(), ours, theirs)
  saved = unflagged(result.texts)
  var expected = List<List<Text>>()
  for at, (_, our, their) in plan {
    (our_mark, their_mark) = ("ours {at}", "theirs {at}")
    if our.action is not :delete and their.action is not :delete {
      // If both ran on, either's row may come first.
      ran_on = our.rows_run_on(our_mark) + their.rows_run_on(their_mark)
      expected.push(old_speeches[at] + saved.filter(text => ran_on.has(text)))
      expect ran_on.all(text => saved.has(text))
    }

    expected.append(writers.speeches_in(our.rows_added(our_mark) + their.rows_added(their_mark)))
  }

  expect writers.speeches_in(result.texts).sorted() == expected.sorted()

  // Speeches that are added in place of others look like rewordings.
  if not plan.any(step => step.1.action is :delete or step.2.action is :delete) {
    expect result.flagged_count == 0
  }
}

test "a row that runs on stays with a line that the other writer rewrote and added another below" {
  (ours, theirs) = each(("B: a| b", "B: A|P: c"), ("B: A|P: c", "B: a| b"))
  expect merged("B: a", ours, theirs) == "B: A| b|P: c"
}

test "two rewrites of a whole speech each stay in one piece" {
  expect merged("B: a| b", "B: c| d", "B: e| f") == "B: c*| d*|B: e*| f*"
}

test "a new speech keeps its name where both writers deleted that speaker's old one" {
  (ours, theirs) = each(("P: a|B:| new", "P: a"), ("P: a", "P: a|B:| new"))
  expect merged("P: a|B:| old", ours, theirs) == "P: a|B:*| new*"
}

test "two new speeches don't share a name row, though one of them took the place of a line" {
  expect merged("P: a", "B:| b|P: a", "B:| c") == "B:| b|B:| c"
}

test "a line doesn't look moved because a new speech above it ends as a deleted one below did" {
  (old_speech, new_speech) = each(("B: b| Aye.", "A: c| Aye."), ("B:| Aye.", "A:| Aye."))
  expect merged("P: a|{old_speech}", "{new_speech}|P: a", old_speech) == new_speech
}

test "changes to different rows of one speech are all kept" {
  expect merged("B:| a| b| c", "B (low):| a| b| C", "B:| A| c") == "B (low):| A| C"
  expect merged("B:| a", "B (low):| a", "B:| A") == "B (low):| A"
}
