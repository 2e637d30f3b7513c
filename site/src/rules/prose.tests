test "a comma in any script brings semicolons" {
  name = each("Lee, Ann", "Lee,Ann", "لي، آن", "李，安", "リー、アン")
  expect series(["Bob", name], last_link: "or") == "Bob; or {name}" and series([name]) == name
}
