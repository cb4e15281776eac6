// A slow machine that's plainly right. It keeps no counts and frees nothing: whenever it needs a
// bill, it walks everything that the seller can reach. It uses the package's types, but not its
// code.

import metering { Data, Fault, Location }
import ./picture { Picture, Term }
import ./programs { Op, Program, function_name }

// A term's node is a position in the list of every value that was ever made.
// A record maps each name to the string that holds that name, and to the field's value.
type Node = string(Text) | list(List<Term>) | record(Map<Text, (Term, Term)>)

type Frame { function: Int, next: Int = 0, slots: List<Term>, price: Int, made_at: Location }

fn Frame.new(program: Program, function: Int, arguments: [Term], made_at: Location) -> Frame {
  slot_count = program[function].slot_count
  slots = List.filled_by(slot_count, slot => arguments.get(slot) else Term.nil)
  Frame { function, slots, price: 32 + 16 * slot_count, made_at }
}

pub type Tenant {
  pub quota: Int,
  pub readonly peak: Int = 0,
  pub readonly peak_at: Location? = none,
  pub readonly peak_blame: Map<Location, Int> = Map(),
  program: Program = [],
  frames: List<Frame> = [],
  blamed: Map<Int, Location> = Map(),
  returned: Term? = none,
  own_nodes: Set<Term> = Set(),
  tied_editions: Map<Text, Int> = Map(),
}

// `over_quota` holds all the bytes that the instruction needed.
pub type Ending = finished | paused | over_quota(Location, Int) | faulted(Location, Fault)

pub type Model {
  pub readonly tenants: List<Tenant>,
  nodes: List<Node> = [],
  published: Map<Text, Term> = Map(),

  // How many times each name has been published.
  editions: Map<Text, Int> = Map(),
}

data Refused { needed: Int }

pub fn Model.new(quotas: [Int]) -> Model {
  Model { tenants: quotas.map(quota => Tenant { quota }) }
}

pub fn Model.bill(self, who: Int) -> Int { @price_of_frames(@tenants[who].frames) }

pub fn Model.marketplace_bill(self) -> Int { @price_of(@marketplace_roots()) }

// The number of values that anyone can reach.
pub fn Model.live_count(self) -> Int {
  @reach(@marketplace_roots() + @tenants.flat_map(tenant => roots(tenant.frames))).size
}

pub fn Model.picture(self, who: Int) -> Picture {
  picture.draw(roots(@tenants[who].frames), node => match @nodes[node] {
    :string(text) => :string(text)
    :list(items) => :list(items)
    :record(fields) => {
      :record(fields.keys().sorted().flat_map(name => [fields[name].0, fields[name].1]))
    }
  })
}

pub fn Model.is_running(self, who: Int) -> Bool { not @tenants[who].frames.is_empty() }

pub fn Model.result(self, who: Int) -> Data? { @tenants[who].returned.map(term => @data(term)) }

pub fn Model.set_quota(edit self, who: Int, quota: Int) -> Bool {
  if quota < @bill(who) { return false }
  @tenants[who].quota = quota
  true
}

pub fn Model.publish(edit self, name: Str, data: Data) {
  term = @term(data)
  @published[name] = term
  @editions.increment(name)
}

pub fn Model.publish_part(edit self, name: Str, path: [Data], data: Data) fails Fault {
  term = @changed(@published.get(name) else fail :not_published, path, data)
  @published[name] = term
  @editions.increment(name)
}

fn Model.changed(edit self, whole: Term, path: [Data], data: Data) -> Term fails Fault {
  step = path.first() else return @term(data)
  match (@node_of(whole), step) {
    (some(:list(items)), :int(index)) => {
      item = items.get(index) else fail :out_of_range
      var changed = items
      changed[index] = @changed(item, path[1..], data)
      @make(:list(changed))
    }
    (some(:record(fields)), :string(field)) => {
      var changed = fields
      (name, value) = fields.get(field) else (@term(step), Term.nil)
      changed[field] = (name, @changed(value, path[1..], data))
      @make(:record(changed))
    }
    else => fail :wrong_type
  }
}

pub fn Model.publish_result(edit self, name: Str, who: Int) -> Bool {
  @published[name] = @tenants[who].returned else return false
  @editions.increment(name)
  true
}

pub fn Model.withdraw(edit self, name: Str) { @published.swap_remove(name) }
pub fn Model.discard_result(edit self, who: Int) { @tenants[who].returned = none }
pub fn Model.cancel(edit self, who: Int) { @tenants[who].frames = [] }

pub fn Model.start(edit self, who: Int, program: Program, arguments: [Data]) -> Bool {
  made_at = Location { function: function_name(0), index: none, operation: "start" }
  frames = [Frame(program, 0, arguments.map(data => @term(data)), made_at)]
  if @is_running(who) or @price_of_frames(frames) > @tenants[who].quota { return false }

  own_nodes = Set.of(@reach(roots(frames)).keys().map(node => Term.node(node)))
  @tenants[who] = Tenant { quota: @tenants[who].quota, program, own_nodes }
  @admit(who, frames, made_at) catch _ { panic("it fits") }
  @tenants[who].frames = frames
  true
}

pub fn Model.run(edit self, who: Int, max_steps: Size) -> Ending {
  for _ in 0..max_steps {
    ending = @step(who)
    if ending is not :paused { return ending }
  }

  :paused
}

// Runs one instruction on a copy of the frames, and keeps the copy only if it succeeds.
fn Model.step(edit self, who: Int) -> Ending {
  var frames = copy @tenants[who].frames
  top = frames.size - 1
  (function, index) = (frames[top].function, frames[top].next)
  op = copy @tenants[who].program[function].ops.get(index) else Op { kind: :give_back }
  here = Location { function: function_name(function), index, operation: op.kind.name }
  inputs = op.from.map(slot => frames[top].slots[slot])
  frames[top].next += 1

  {
    match op.kind {
      :jump => frames[top].next = op.number
      :jump_if | :jump_unless => {
        :bool(truth) = inputs[0] else fail Fault.wrong_type
        if truth == (op.kind is :jump_if) { frames[top].next = op.number }
      }
      :call => {
        if op.from.has(op.to) { frames[top].slots[op.to] = :nil }
        frames.push(Frame(@tenants[who].program, op.number, inputs, here))
        @admit(who, frames, here)
      }
      :give_back => {
        value = inputs.first() else Term.nil
        frames.pop()
        if edit frames.last() is some(caller) {
          caller.slots[@tenants[who].program[caller.function].ops[caller.next - 1].to] = value
        } else {
          @tenants[who].returned = value
        }
      }
      else => {
        // The new value has to fit beside the one that it's about to replace, unless it grows from
        // it.
        node_count = @nodes.size
        value = @evaluate(who, op, inputs)
        if @nodes.size > node_count { @tenants[who].own_nodes.add(value) }
        if @grows_in_place(who, op, inputs) { frames[top].slots[op.to] = :nil }
        frames[top].slots.push(value)
        @admit(who, frames, here)
        frames[top].slots.pop()
        frames[top].slots[op.to] = value
        if op.kind is :load_part | :shared_size | :load_slice {
          @tenants[who].tied_editions[op.text] = @editions[op.text]
        }
      }
    }
  } catch e {
    match e {
      Refused(refused) => return :over_quota(here, refused.needed)
      Fault(fault) => {
        @cancel(who)
        return :faulted(here, fault)
      }
    }
  }

  @tenants[who].frames = frames
  if frames.is_empty() { :finished } else { :paused }
}

// Whether the instruction changes a value that this script made, and refers to just once. Putting
// a value inside itself makes a second reference, and extending it by itself doesn't.
fn Model.grows_in_place(self, who: Int, op: Op, inputs: [Term]) -> Bool {
  if op.kind is not (:append | :extend | :set_field) { return false }
  slots = roots(@tenants[who].frames)
  references = slots + @reach(slots).keys().flat_map(node => parts(@nodes[node]))
  @tenants[who].own_nodes.has(inputs[0])
    and (op.kind is :extend or not inputs[1..].has(inputs[0]))
    and references.count(term => term == inputs[0]) == 1
}

// Refuses frames that pass the quota, or else blames their new values on `here` and notes a peak.
fn Model.admit(edit self, who: Int, frames: [Frame], here: Location) {
  total = @price_of_frames(frames)
  if total > @tenants[who].quota { fail Refused { needed: total - @bill(who) } }

  before = @reach(roots(@tenants[who].frames))
  var blame = Map<Location, Int>()
  for frame in frames { blame.get_or_insert(frame.made_at, 0) += frame.price }
  for node in @reach(roots(frames)) {
    if not before.has(node) { @tenants[who].blamed[node] = here }
    blame.get_or_insert(@tenants[who].blamed[node], 0) += price(@nodes[node])
  }

  edit tenant = @tenants[who]
  if total > tenant.peak {
    (tenant.peak, tenant.peak_at, tenant.peak_blame) = (total, here, blame)
  }
}

fn Model.evaluate(edit self, who: Int, op: Op, inputs: [Term]) -> Term {
  seen = inputs.map(term => @node_of(term))
  match (op.kind, inputs, seen[..]) {
    (:int, _, _) => :int(op.number)
    (:bool, _, _) => :bool(op.number == 1)
    (:clear, _, _) => :nil
    (:assign, _, _) => inputs[0]
    (:add, [:int(a), :int(b)], _) => exactly(i128(a) + b)
    (:subtract, [:int(a), :int(b)], _) => exactly(i128(a) - b)
    (:multiply, [:int(a), :int(b)], _) => exactly(i128(a) * b)
    (:divide | :remainder, [:int(_), :int(0)], _) => fail Fault.divide_by_zero
    (:divide, [:int(a), :int(b)], _) => exactly(i128(a) / b)
    (:remainder, [:int(a), :int(b)], _) => exactly(i128(a) % b)
    (:less, [:int(a), :int(b)], _) => :bool(a < b)
    (:less, _, [some(:string(a)), some(:string(b))]) => :bool(a < b)
    (:equal, _, [some(:string(a)), some(:string(b))]) => :bool(a == b)
    (:equal, _, [some(:list(_)), some(:list(_))]) => fail Fault.wrong_type
    (:equal, _, [some(:record(_)), some(:record(_))]) => fail Fault.wrong_type
    (:equal, _, _) => :bool(inputs[0] == inputs[1])
    (:string, _, _) => @make(:string(op.text))
    (:to_string, [:int(number)], _) => @make(:string("{number}"))
    (:list, _, _) => @make(:list(copy inputs))
    (:append, _, [some(:list(items)), _]) => @make(:list(items + [inputs[1]]))
    (:extend, _, [some(:string(a)), some(:string(b))]) => @make(:string(a + b))
    (:extend, _, [some(:list(a)), some(:list(b))]) => @make(:list(a + b))
    (:repeat, [_, :int(count)], [some(:string(text)), _]) => {
      @make(:string(text.repeat(@checked_count(who, count, text.size))))
    }
    (:repeat, [_, :int(count)], [some(:list(items)), _]) => {
      @make(:list(items.repeat(@checked_count(who, count, 16 * items.size))))
    }
    (:slice, [_, :int(start), :int(end)], [some(:string(text)), _, _]) => {
      if not 0 <= start <= end <= text.size { fail Fault.out_of_range }
      @make(:string(text.slice(start, end) else fail Fault.splits_character))
    }
    (:slice, [_, :int(start), :int(end)], [some(:list(items)), _, _]) => {
      @make(:list(copy (items.slice(start, end) else fail Fault.out_of_range)))
    }
    (:size, _, [some(:string(text))]) => :int(text.size)
    (:size, _, [some(:list(items))]) => :int(items.size)
    (:size, _, [some(:record(fields))]) => :int(fields.size)
    (:item, [_, :int(index)], [some(:list(items)), _]) =>
      items.get(index) else fail Fault.out_of_range
    (:record, _, _) => @make(:record(Map()))
    (:set_field, _, [some(:record(fields)), some(:string(name)), _]) => {
      var changed = fields
      changed.get_or_insert(name, (inputs[1], :nil)).1 = inputs[2]
      @make(:record(changed))
    }
    (:field, _, [some(:record(fields)), some(:string(name))]) => fields.get(name)?.1 else :nil
    (:field_names, _, [some(:record(fields))]) => {
      @make(:list(fields.keys().sorted().map(name => fields[name].0)))
    }
    (:load_shared, _, _) => @published.get(op.text) else fail Fault.not_published
    (:load_part, _, _) => @follow(who, op.text, inputs)
    (:shared_size, _, _) => @evaluate(who, Op { kind: :size }, [@follow(who, op.text, inputs)])
    (:load_slice, _, _) => {
      var part = @follow(who, op.text, inputs[..inputs.size - 2])
      if @node_of(part) is some(:record(_)) {
        part = @evaluate(who, Op { kind: :field_names }, [part])
      }

      @evaluate(who, Op { kind: :slice }, [part][..] + inputs.last_items(2))
    }
    else => fail Fault.wrong_type
  }
}

fn Model.follow(self, who: Int, name: Str, path: [Term]) -> Term {
  var part = @published.get(name) else fail Fault.not_published
  if @tenants[who].tied_editions.get(name) is some(edition) and edition != @editions[name] {
    fail Fault.republished
  }

  for step in path {
    part = match (@node_of(part), step, @node_of(step)) {
      (some(:list(items)), :int(index), _) => items.get(index) else fail Fault.out_of_range
      (some(:record(fields)), _, some(:string(field))) => fields.get(field)?.1 else :nil
      else => fail Fault.wrong_type
    }
  }

  part
}

fn Model.node_of(self, term: Term) -> Node? {
  if term is :node(node) { @nodes[node] } else { none }
}

// The model usually builds a value and then prices it, but a repeat can be too large to build.
fn Model.checked_count(self, who: Int, count: Int, price_of_each: Int) -> Int {
  if count < 0 { fail Fault.out_of_range }
  needed = Int.of(64 + i128(price_of_each) * count) else Int.max_value()
  if needed > @tenants[who].quota { fail Refused { needed } }
  if price_of_each == 0 { 0 } else { count }
}

fn exactly(number: i128) -> Term { :int(Int.of(number) else fail Fault.overflow) }

fn Model.make(edit self, take node: Node) -> Term {
  @nodes.push(node)
  :node(@nodes.size - 1)
}

fn Model.term(edit self, data: Data) -> Term {
  match data {
    :nil => :nil
    :bool(truth) => :bool(truth)
    :int(number) => :int(number)
    :string(text) => @make(:string(text))
    :list(items) => @make(:list(items.map(item => @term(item))))
    :record(fields) => {
      pairs = fields.map((name, value) => (name, (@make(:string(name)), @term(value))))
      @make(:record(Map.of_pairs(pairs)))
    }
  }
}

fn Model.data(self, term: Term) -> Data {
  match term {
    :nil => :nil
    :bool(truth) => :bool(truth)
    :int(number) => :int(number)
    :node(node) => match @nodes[node] {
      :string(text) => :string(text)
      :list(items) => :list(items.map(item => @data(item)))
      :record(fields) => :record(Map.of_pairs(fields.map((name, pair) => (name, @data(pair.1)))))
    }
  }
}

fn Model.marketplace_roots(self) -> List<Term> {
  @published.values() + @tenants.filter_map(tenant => tenant.returned)
}

fn Model.reach(self, starts: [Term]) -> Set<Int> {
  var reached = Set<Int>(), unvisited = copy starts
  while unvisited.pop() is some(term) {
    if term is :node(node) and reached.add(node) { unvisited.append(parts(@nodes[node])) }
  }

  reached
}

fn Model.price_of(self, starts: [Term]) -> Int {
  @reach(starts).keys().sum(node => price(@nodes[node]))
}

fn Model.price_of_frames(self, frames: [Frame]) -> Int {
  frames.sum(frame => frame.price) + @price_of(roots(frames))
}

fn roots(frames: [Frame]) -> List<Term> { frames.flat_map(frame => frame.slots) }

fn parts(node: Node) -> List<Term> {
  match node {
    :string(_) => []
    :list(items) => items
    :record(fields) => fields.values().flat_map(pair => [pair.0, pair.1])
  }
}

fn price(node: Node) -> Int {
  match node {
    :string(text) => 64 + text.size
    :list(items) => 64 + 16 * items.size
    :record(fields) => 64 + 32 * fields.size
  }
}
