import ./helpers { spelled }

test "the last edit can be spent, but no more" {
  var secret = Secret(spelled("glub"), 3)
  expect secret.change(spelled("glub7"), 1) == 1
  expect secret.change(spelled("zzzb7"), 3) fails TooCostly { cost: 3 }
  expect secret.change(spelled("lob7"), 3) == 2
  expect secret.change(spelled("lob77"), 5) fails TooCostly { cost: 1 }
  expect secret.edits_left == 0
  expect secret.repairs.map(repair => "{repair.from}>{repair.to}") == ["glub>glub7", "glub7>lob7"]
}
