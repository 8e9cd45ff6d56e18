import ./rule { all_demands }
import ./rule_parser { door }

test "every form has a demand" {
  form = each(Form.all)
  expect all_demands(door).any(demand => form_of(demand) == form)
}
