import ./records { Kind }
import ./samples

// Each record's offset is its position in `steps`.
fn backlog_of(steps: [(Kind, u16)]) -> Backlog {
  var backlog = Backlog.new()
  for at, (kind, id) in steps { backlog.add(samples.record(:radio, kind, id, offset: at)) }
  backlog
}

fn Backlog.replayed(self) -> List<Int> {
  @definitions_to_replay().map(record => Int(record.offset))
}

test "definitions that are still waiting aren't in force" {
  var backlog = backlog_of([(:define, 1), (:event, 1), (:define, 1), (:define, 2)])
  expect backlog.replayed() == []
  _ = backlog.settle(:answered)
  expect backlog.replayed() == [0]
}

test "only the latest definition of each id is replayed, in the trace's order" {
  var backlog = backlog_of([(:define, 1), (:define, 2), (:define, 3), (:define, 1), (:undefine, 3)])
  for _ in 0..5 { _ = backlog.settle(:answered) }
  expect backlog.replayed() == [1, 3]
}

test "a fatal definition isn't replayed, and doesn't bring back the one that it replaced" {
  var backlog = backlog_of([(:define, 1), (:define, 1)])
  _ = backlog.settle(:answered)
  _ = backlog.settle(:fatal)
  expect backlog.replayed() == []
}

test "a fatal event leaves its definition in force" {
  var backlog = backlog_of([(:define, 1), (:event, 1)])
  _ = backlog.settle(:answered)
  _ = backlog.settle(:fatal)
  expect backlog.replayed() == [0]
}

fn Backlog.add_all(edit self, steps: [(Kind, u16, Str)]) {
  for (kind, id, payload) in steps { @add(samples.record(:radio, kind, id, payload, @added)) }
}

fn Backlog.repeats(self) -> List<Int> {
  @waiting.filter(each => each.is_repeat).map(each => Int(each.record.offset))
}

test "only the last definition of the same id is repeated, and only if repeats are asked for" {
  var backlog = Backlog.new(no_repeats: each(false, true))
  backlog.add_all([(:define, 1, "a"), (:define, 2, "a"), (:define, 1, each("b", "", "a\0"))])
  backlog.add_all([(:define, 1, "a"), (:event, 1, "a"), (:event, 1, "b"), (:define, 1, "a")])
  expect backlog.repeats() == if backlog.no_repeats { [6] } else { [] }
}

test "an undefine is no repeat, and nor is the definition after it" {
  var backlog = Backlog.new(no_repeats: true)
  for kind in [Kind.define, :undefine, :undefine, :define, :define] {
    backlog.add_all([(kind, 1, "")])
  }

  expect backlog.repeats() == [4]
}

test "the earlier definition keeps its offset and its place in a replay" {
  var backlog = Backlog.new(no_repeats: true)
  backlog.add_all([(:define, 1, "a"), (:define, 2, "b"), (:define, 1, "a")])
  for outcome in [Outcome.answered, :answered, :repeat] { _ = backlog.settle(outcome) }
  expect backlog.replayed() == [0, 1]
}

test "the definition after a fatal one is no repeat, whenever it arrives" {
  var backlog = Backlog.new(no_repeats: true)
  steps: List<(Kind, u16, Str)> = [
    (:define, 1, "a"),
    (:event, 1, "a"),
    (:define, 1, "a"),
    (:define, 1, "a"),
  ]
  arrived = each(1..=4)
  backlog.add_all(steps[..arrived])
  _ = backlog.settle(:fatal)
  backlog.add_all(steps[arrived..])
  expect backlog.repeats() == [3]
}
