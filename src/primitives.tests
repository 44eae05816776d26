test "these are all the widenings" {
  var found = List<Text>()
  for written in Primitive.all {
    for wanted in Primitive.all {
      if widens(written, wanted) { found.push("{written.name}>{wanted.name}") }
    }
  }

  expect found.join(" ")
    == "int>long int>float int>double long>float long>double float>double string>bytes"
}
