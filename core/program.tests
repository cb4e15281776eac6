import ./builder { Function }

test "a string keeps its bytes, in the op if they fit in a word" {
  var f = Function("main")
  for text in ["eight by", "nine byte", "and another"] { f.string(text) }
  program = Program(builder.assemble(f, []))
  expect program.ops[0] == :short_string(8, 0, "eight by".bytes.load_le64(0))
  expect program.ops[1] is :string(1, at) and program.string_at(at) == "nine byte".bytes
  expect program.ops[2] is :string(2, at) and program.string_at(at) == "and another".bytes
}
