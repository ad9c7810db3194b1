import ./records { Kind }
import ./samples

// Each record's offset is its position in `steps`.
fn backlog_of(steps: [(Kind, u16)]) -> Backlog {
  var backlog = Backlog.new()
  for at, (kind, id) in steps { backlog.add(samples.record(:radio, kind, id, offset: at)) }
  backlog
}

fn Backlog.replayed(self) -> List<Int> {
  @definitions_to_replay().map(record => Int(record.offset))
}

test "definitions that are still waiting aren't in force" {
  var backlog = backlog_of([(:define, 1), (:event, 1), (:define, 1), (:define, 2)])
  expect backlog.replayed() == []
  _ = backlog.settle(:answered)
  expect backlog.replayed() == [0]
}

test "only the latest definition of each id is replayed, in the trace's order" {
  var backlog = backlog_of([(:define, 1), (:define, 2), (:define, 3), (:define, 1), (:undefine, 3)])
  for _ in 0..5 { _ = backlog.settle(:answered) }
  expect backlog.replayed() == [1, 3]
}

test "a fatal definition isn't replayed, and doesn't bring back the one that it replaced" {
  var backlog = backlog_of([(:define, 1), (:define, 1)])
  _ = backlog.settle(:answered)
  _ = backlog.settle(:fatal)
  expect backlog.replayed() == []
}

test "a fatal event leaves its definition in force" {
  var backlog = backlog_of([(:define, 1), (:event, 1)])
  _ = backlog.settle(:answered)
  _ = backlog.settle(:fatal)
  expect backlog.replayed() == [0]
}
