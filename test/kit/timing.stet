// Judges how long some work takes by comparing it with other work, so that it doesn't matter how
// fast the machine is. Each script chooses what to compare with, and how much longer to allow.
import treeview { Policy, Translation }
import ./trees { Item, Node, ViewEdit, role_of }

pub fn check(is_right: Bool) {
  if not is_right { panic("wrong answer") }
}

pub fn timed<Answer: Owned, E>(work: fn() -> Answer fails E) -> (Answer, Duration) {
  start = Clock.monotonic()
  answer = work()
  (answer, Clock.monotonic() - start)
}

// How long some work took, and what it has to stay under.
pub data Timing { time: Duration, limit: Duration }

// Panics unless one of the tries is under its limit. There are several, since a busy machine can
// hold up any one of them.
pub fn check_speed<E>(name: Str, measure: fn() -> Timing fails E, tries: Int = 3) {
  Console.print(name)
  for _ in 0..tries {
    timing = measure()
    Console.print("  took {timing.time}, with a limit of {timing.limit}")
    if timing.time < timing.limit { return }
  }

  panic("too slow: {name}")
}

// What a list of edits is compared with, besides one pass over the source.
pub type Baseline =
  // Making the source edits that come back, and comparing the result.
  | source_edits
  // Making the source edits that come back, and the list's own edits in the view.
  | edits_in_both_trees

// Times the slower of translating and completing a list, which has to need no splits or joins. It
// may take so many times as long as the baseline.
pub fn time_list(
  source: Node,
  edits: [ViewEdit],
  policy: Policy,
  baseline: Baseline,
  allowance: Int,
) -> Timing {
  (done, translating) = timed(() => treeview.translate(source, role_of, edits, policy))
  (completion, completing) = timed(() => treeview.complete(source, role_of, edits, policy))
  check(completion.translation == done)
  usual = time_baseline(source, edits, done, baseline)
  Timing { time: max(translating, completing), limit: usual * allowance }
}

// Making the edits also shows whether the translation is right.
fn time_baseline(
  source: Node,
  edits: [ViewEdit],
  done: Translation<Item>,
  baseline: Baseline,
) -> Duration {
  start = Clock.monotonic()
  unedited = treeview.translate(source, role_of, [])
  match baseline {
    :source_edits => {
      check((take unedited.source).edited(done.edits) == done.source)
      Clock.monotonic() - start
    }
    :edits_in_both_trees => {
      view = treeview.edited_view(take unedited.view, edits)
      edited = (take unedited.source).edited(done.edits)
      time = Clock.monotonic() - start
      check(view == done.view and edited == done.source)
      time
    }
  }
}
