test "a turn that's taken early makes the cutoffs before its deadline tighter" {
  var slack = Slack.new(0, [0, 2, 1, 1, 0])
  expect slack.first_tight() == 4
  slack.spend(3)
  expect slack.spare == [0, 1, 0, 1, 0] and slack.first_tight() == 2
  slack.spend(2)
  expect slack.first_tight() == 4
}

test "an overdue turn costs no cutoff anything" {
  var slack = Slack.new(2, [0, 0, 0, -1, -1, 0])
  slack.spend(1)
  expect slack.spare == [0, 0, 0, -1, -1, 0] and slack.first_tight() == 4
}

type Spare = Int where -1 <= it <= 4

test "the first tight cutoff is the one that a search finds" (steps: List<(Spare, u8)>) {
  var slack = Slack.new(0, steps.map(step => Int(step.0)) + [0])
  for now, (_, deadline) in steps {
    distance = slack.spare[now + 1..].find_where(spare => spare <= 0)
    expect distance == slack.first_tight() - (now + 1)
    slack.spend(Int(deadline) % slack.spare.size)
  }
}
