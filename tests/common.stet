// The helpers that test/ and bench/ need, which are built and so can't import a .tests file. The
// other tests share them, and have more in helpers.tests.

import metering { Data, Function, Slot }
import random { Rng }

pub const ample = 1 << 30

// A product is four values: its record, two names and a title.
pub fn listing(price: Int, title: Str) -> Data {
  :record(Map.of_pairs([("title", :string(title)), ("price", :int(price))]))
}

pub fn product(number: Int) -> Data { listing(number, "Product {number}") }

pub fn catalog(count: Size = 10_000) -> Data { :list(List.filled_by(count, product)) }

pub fn pick<T: Copy>(edit rng: Rng, choices: [T]) -> T { choices[rng.below(choices.size)] }

// Adds a loop that runs `body` for each number from 0 up to `end`, and at least once.
pub fn count_to(edit f: Function, end: Slot, body: fn(edit Function, Slot)) {
  (i, one) = (f.int(0), f.int(1))
  again = f.here()
  body(edit f, i)
  f.add(i, one, into: i)
  f.jump_if(f.less(i, end), again)
}

// A helper that appends its second parameter to its first, and gives that back.
pub fn push() -> Function {
  var f = Function("push", 2)
  f.append(f.parameter(0), f.parameter(1))
  f.give_back(f.parameter(0))
  f
}

pub data Unexpected { subject: Text, what: Text }

// This is `expect`, for a program that's built.
pub fn verify(subject: Str, what: Str, holds: Bool) {
  if not holds { fail Unexpected { subject, what } }
}
