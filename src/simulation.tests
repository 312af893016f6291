import ./playing { play, positions }

test "a run goes on until all that can be done is done" {
  traffic = "traffic 300 writes to 50 products over 1h"
  expect positions(play(traffic)) == [300, 300, 300]
  expect positions(play("nodes 1\n{traffic}")) == [300]
  expect positions(play("crash 3\n{traffic}")) == [300, 300, 0]
  expect positions(play("crash 3\ndisconnect 2\n{traffic}")) == [0, 0, 0]
  expect positions(play("crash 1\n{traffic}")) == [0, 0, 0]
  expect positions(play("crash 1\n{traffic}\nwait 2h\nrestart 1")) == [300, 300, 300]
}

test "a write comes after the burst on the line before it" {
  expect play("traffic 5 writes to 5 products over 0s\nremove tea").writes[5] == :remove("tea")
}

test "a run that can't go on says which line it stopped at" {
  expect play("remove tea\nwait until 2 has 1%\nwait 1s") fails ScenarioError { line_number: 2, .. }
  expect play("wait 9000y\nwait 9000y\nwait 1s") fails ScenarioError { line_number: 2, .. }
  expect play("delay 30000y 30000y") fails ScenarioError { line_number: 1, .. }
}
