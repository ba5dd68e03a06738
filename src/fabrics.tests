fn described(names: List<Text>) -> List<Text> {
  looks(names).map(look => "{look.color} {look.print}")
}

test "a name's color and print are used" {
  expect described(["Navy checks", "red-dots", "tomato"])
    == ["#27406e checks", "#c8453b dots", "#ff6347 checks"]
}

test "a fabric that names no color doesn't take one that another names" {
  expect described(["calico", "red"]) == ["#27406e dots", "#c8453b stripes"]
}

test "a fabric that names no print doesn't take one that another names" {
  expect described(["red", "red dots", "red stripes"])
    == ["#c8453b checks", "#c8453b dots", "#c8453b stripes"]
}

test "a color or a print counts beside punctuation" {
  expect described(["gold/white checks", "red (zigzag)"]) == ["#e8b43a checks", "#c8453b zigzag"]
}

test "no two fabrics look the same" {
  stem = each("cloth", "red", "red dots")
  all_looks = described(List.filled_by(300, i => "{stem} {i}"))
  expect Set.of(all_looks).size == 300
}
