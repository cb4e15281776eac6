// A slot or a label is accepted only where the same calls made it.

import metering { Data, Function, Label, Machine, Script, Slot }
import random { Rng }
import runtime
import sim
import tasks
import ./programs { Kind }

// Whether a copy of the function can make that call. Any other panic fails the test.
fn accepts(function: Function, call: concurrent fn(edit Function)) -> Bool {
  sim.allow_panics(1000)
  tasks.isolated(() => {
    var f = copy function
    call(edit f)
  }) catch _ {
    expect runtime.last_stop() is some(stop) and stop.message.contains("another function's")
    return false
  }

  true
}

fn result_of(function: Function) -> Data {
  var machine = Machine()
  ann = machine.add_seller(1000)
  machine.start(ann, Script.link(function))
  expect machine.run(ann, 100) == :finished
  machine.result(ann)
}

test "a slot or a label of another function with the same name panics" {
  var first = Function("main"), second = Function("main")
  (hundred, seven) = (first.int(100), second.int(7))
  expect accepts(second, (edit f) => f.give_back(seven))
  expect not accepts(second, (edit f) => f.give_back(hundred))
  expect not accepts(second, (edit f) => f.int(1, into: hundred))

  (theirs, ours) = (first.here(), second.here())
  expect accepts(second, (edit f) => f.jump(ours))
  expect not accepts(second, (edit f) => f.jump(theirs))
}

test "a copy of a function accepts the slots from before it was copied" {
  var original = Function("main")
  hundred = original.int(100)
  var twin = copy original
  original.int(1)
  twin.int(2)
  original.give_back(hundred)
  twin.give_back(hundred)
  expect result_of(original) == :int(100) and result_of(twin) == :int(100)
}

test "a parameter belongs to the functions of that name and parameter count" {
  // The last two names have the same FNV hash.
  names = ["", "main", "main1", "8yn0iYCKYHlIj4-BwPqk", "GReLUrM4wMqfg9yzV3KQ"]
  ours = (each(names), each(u32(1), 11))
  theirs = (each(names), each(u32(1), 11))
  var function = Function(ours.0, ours.1), other = Function(theirs.0, theirs.1)
  function.int(7)
  other.int(100)
  expect accepts(function, (edit f) => f.give_back(other.parameter(0))) == (ours == theirs)
}

test "other calls aren't the same because they give the same code" {
  var first = Function("main"), second = Function("main")
  if each(false, true) {
    first.int(7)
    second.int(7, into: second.slot())
  } else {
    _ = first.here()
    second.place(second.label())
  }

  (theirs, _) = (first.slot(), second.slot())
  expect not accepts(second, (edit f) => f.give_back(theirs))
}

type Method = instruction(Kind) | slot | label | here | place

const methods: List<Method> =
  Kind.all.map(kind => Method.instruction(kind)) + [Method.slot, :label, :here, :place]

const max_picks = 7

// Each pick chooses one of three values for an argument.
data Call { method: Method, picks: [Int; max_picks] }

// A function, and the calls that built it, with just the picks that each used. A slot or a label is
// kept with the number of calls that it took to make it.
type Logged {
  function: Function = Function("main", 3),
  calls: List<(Method, List<Int>)> = [],
  slots: List<(Slot, Int)> = [],
  labels: List<(Label, Int)> = [],
}

// Its parameters and its first three labels are the calls' operands.
fn Logged.new(calls: [Call]) -> Logged {
  var logged = Logged {}
  var arguments = Arguments {
    slots: List.filled_by(3, index => logged.function.parameter(index)),
    labels: List.filled_by(3, _ => logged.function.label()),
  }

  for call in calls {
    if call.method is :place and logged.calls.has((:place, [call.picks[0]])) { continue }
    (arguments.picks, arguments.used) = (call.picks, 0)
    (slot, label) = make_call(edit logged.function, call.method, edit arguments)
    logged.calls.push((call.method, copy call.picks[..arguments.used]))
    if slot is some(made) and not arguments.slots.has(made) {
      logged.slots.push((made, logged.calls.size))
    }

    if label is some(made) { logged.labels.push((made, logged.calls.size)) }
  }

  logged
}

type Arguments {
  slots: List<Slot>,
  labels: List<Label>,
  picks: [Int; max_picks] = [0; max_picks],
  used: Int = 0,
  has_given_last: Bool = false,
}

fn Arguments.pick(edit self) -> Int {
  @used += 1
  @picks[@used - 1]
}

fn Arguments.operand(edit self) -> Int {
  index = @pick()
  if index == 2 { @has_given_last = true }
  index
}

fn Arguments.slot(edit self) -> Slot { @slots[@operand()] }
fn Arguments.label(edit self) -> Label { @labels[@operand()] }
fn Arguments.text(edit self) -> Text { "{@pick()}" }

fn Arguments.into(edit self) -> Slot? {
  index = @operand()
  if index == 0 { none } else { @slots[index] }
}

fn Arguments.list(edit self) -> List<Slot> { List.filled_by(@pick(), _ => @slot()) }

fn make_call(edit f: Function, method: Method, edit a: Arguments) -> (Slot?, Label?) {
  var slot: Slot? = none, label: Label? = none
  match method {
    :slot => slot = f.slot()
    :label => label = f.label()
    :here => label = f.here()
    :place => f.place(a.label())
    :instruction(kind) => match kind {
      :int => slot = f.int(a.pick(), a.into())
      :bool => slot = f.bool(a.pick() == 1, a.into())
      :clear => f.clear(a.slot())
      :assign => slot = f.assign(a.slot(), a.into())
      :add => slot = f.add(a.slot(), a.slot(), a.into())
      :subtract => slot = f.subtract(a.slot(), a.slot(), a.into())
      :multiply => slot = f.multiply(a.slot(), a.slot(), a.into())
      :divide => slot = f.divide(a.slot(), a.slot(), a.into())
      :remainder => slot = f.remainder(a.slot(), a.slot(), a.into())
      :less => slot = f.less(a.slot(), a.slot(), a.into())
      :equal => slot = f.equal(a.slot(), a.slot(), a.into())
      :string => slot = f.string(a.text(), a.into())
      :to_string => slot = f.to_string(a.slot(), a.into())
      :list => slot = f.list(a.list(), a.into())
      :append => f.append(a.slot(), a.slot())
      :extend => f.extend(a.slot(), a.slot())
      :repeat => slot = f.repeat(a.slot(), a.slot(), a.into())
      :slice => slot = f.slice(a.slot(), a.slot(), a.slot(), a.into())
      :size => slot = f.size(a.slot(), a.into())
      :item => slot = f.item(a.slot(), a.slot(), a.into())
      :record => slot = f.record(a.into())
      :set_field => f.set_field(a.slot(), a.slot(), a.slot())
      :field => slot = f.field(a.slot(), a.slot(), a.into())
      :field_names => slot = f.field_names(a.slot(), a.into())
      :load_shared => slot = f.load_shared(a.text(), a.into())
      :load_part => slot = f.load_part(a.text(), a.list(), a.into())
      :shared_size => slot = f.shared_size(a.text(), a.list(), a.into())
      :load_slice => slot = f.load_slice(a.text(), a.list(), a.slot(), a.slot(), a.into())
      :jump => f.jump(a.label())
      :jump_if => f.jump_if(a.slot(), a.label())
      :jump_unless => f.jump_unless(a.slot(), a.label())
      :call => slot = f.call(a.text(), a.list(), a.into())
      :give_back => f.give_back(a.slot())
    }
  }

  (slot, label)
}

fn any_call(edit rng: Rng, method: Method) -> Call {
  var call = Call { method, picks: [0; max_picks] }
  for edit pick in call.picks { pick = rng.below(3) }
  if method is :instruction(:bool) { call.picks[0] %= 2 }
  call
}

// Builds two functions that differ at most in one call, and tries one's slots and labels in the
// other.
fn expect_rule(edit rng: Rng, ours: [Call], theirs: [Call]) {
  before = any_call(edit rng, methods[rng.below(methods.size)])
  after = any_call(edit rng, methods[rng.below(methods.size)])
  ending = [after, any_call(edit rng, :slot), any_call(edit rng, :label)]
  (own, other) = (Logged([before][..] + ours + ending), Logged([before][..] + theirs + ending))
  for (slot, count) in other.slots {
    expect accepts(own.function, (edit f) => f.give_back(slot)) == own.agrees_with(other, count)
  }

  for (label, count) in other.labels {
    expect accepts(own.function, (edit f) => f.jump(label)) == own.agrees_with(other, count)
  }
}

fn Logged.agrees_with(self, other: Logged, count: Int) -> Bool {
  @calls.first_items(count) == other.calls[..count]
}

test "two functions share slots and labels only until they call different methods" {
  var rng = random.new(1)
  ours = any_call(edit rng, each(methods))
  for method in methods { expect_rule(edit rng, [ours], [Call { ..ours, method }]) }
}

test "or until they pass different arguments" (seed: u32) {
  var rng = random.new(seed)
  for method in methods {
    ours = any_call(edit rng, method)
    for position in 0..ours.picks.size {
      var theirs = copy ours
      theirs.picks[position] = any_call(edit rng, method).picks[position]
      expect_rule(edit rng, [ours], [theirs])
    }
  }
}

test "or until one makes a call that the other doesn't" (seed: u32) {
  var rng = random.new(seed)
  for method in methods {
    extra = any_call(edit rng, method)
    expect_rule(edit rng, [extra], [])
    expect_rule(edit rng, [], [extra])
  }
}

test "every method checks each slot and label that it's given" {
  var function = Function("main"), other = Function("main")
  function.int(7)
  other.int(100)

  // The last of each is the other function's.
  (method, position) = (each(methods), each(0..max_picks))
  var given = Arguments {
    slots: [function.slot(), function.slot(), other.slot()],
    labels: [function.label(), function.label(), other.label()],
    picks: [1; max_picks],
  }

  given.picks[position] = 2
  var own = Arguments {
    ..given,
    slots: List.filled(3, given.slots[0]),
    labels: List.filled(3, given.labels[0]),
  }

  var trial = copy function
  _ = make_call(edit trial, method, edit own)
  expect accepts(function, (edit f) => {
    var arguments = copy given
    _ = make_call(edit f, method, edit arguments)
  }) == not own.has_given_last
}
