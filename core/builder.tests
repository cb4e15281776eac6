test "linking resolves calls and jumps, and ends each function with a return" {
  var main = Function("main"), spin = Function("spin", 1)
  one = main.int(1)
  main.call("spin", [one], into: one)
  again = spin.here()
  spin.jump_if(spin.parameter(0), again)

  code = assemble(main, [spin])
  expect code.instructions
    == [:int(0, 1), :call(0, 1, [0]), :give_back(none), :branch(0, true, 3), :give_back(none)]

  expect code.routines.map(routine => (routine.entry, routine.slot_count)) == [(0, 1), (3, 1)]
}

test "a call needs exactly one function that fits it" {
  var main = Function("main")
  main.call("helper", [])
  helper = Function("helper")
  expect Script.link(main) fails :unknown_function("helper")
  expect Script.link(main, [Function("helper", 1)]) fails :wrong_argument_count("helper")
  expect Script.link(main, [helper, helper]) fails :duplicate_function("helper")
}

test "a label that's jumped to has to be placed" {
  var main = Function("main")
  end = main.label()
  main.jump(end)
  expect Script.link(main) fails :unplaced_label("main")
  main.place(end)
  expect Script.link(main) succeeds
}
