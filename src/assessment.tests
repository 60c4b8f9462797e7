import ./samples { example, local, rice_and_coffee }
import ./screening { screen }

test "an assessment reads back from its JSON" {
  assessment = screen(each(example(), rice_and_coffee(600, 700)), local(each("07:00", "13:00")))
  expect json.decode_strict<Assessment>(json.encode(assessment)) == assessment
}
