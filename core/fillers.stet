// Works out the smallest valid node of each kind, which is what's invented when one is required.

part of schemas

// Counts multiply from level to level, so a small schema can ask for a node that no memory could
// hold. This many would take hundreds of gigabytes, and a larger one counts as impossible.
const max_nodes = 1 << 32

// How much is invented. Of two choices with equally many nodes, the better has the lower sum of
// ranks.
data Weight { nodes: Int, ranks: Int }

Weight is Ordered

// Returns none if that's too many nodes.
fn Weight.plus(self, other: Weight) -> Weight? {
  nodes = @nodes + other.nodes
  if nodes <= max_nodes { Weight { nodes, ranks: @ranks + other.ranks } } else { none }
}

// Returns none if that's too many nodes.
fn Weight.times(self, count: Int) -> Weight? {
  nodes = try @nodes.checked_mul(count)
  if nodes <= max_nodes { Weight { nodes, ranks: @ranks * count } } else { none }
}

// Returns the weight of each kind's smallest valid node, among those that are made of usable kinds
// alone. A kind that has no such node is left out.
fn smallest_nodes<K: Key + Copy + Owned>(
  definitions: [Definition<K>],
  is_usable: fn(Definition<K>) -> Bool,
) -> Map<K, Weight> {
  var weights = Map<K, Weight>()

  // A smallest node never holds another of its own kind, so there's at most a pass for each kind.
  loop {
    var has_improved = false
    for rank, definition in definitions {
      if not is_usable(definition) { continue }
      children = lightest(definition.children, weights) else continue
      weight = children.plus(Weight { nodes: 1, ranks: rank }) else continue
      if weights.get(definition.kind) is some(known) and known <= weight { continue }
      weights[definition.kind] = weight
      has_improved = true
    }

    if not has_improved { return weights }
  }
}

// Returns the weight of the lightest children that follow the rule, using only the kinds in
// `weights`.
fn lightest<K: Key + Copy + Owned>(rule: Rule<K>, weights: Map<K, Weight>) -> Weight? {
  nothing = Weight { nodes: 0, ranks: 0 }
  match rule {
    :no_children => nothing
    :child(kind) => weights.get(kind)
    :pair(first, second) =>
      (try lightest(first.value, weights)).plus(try lightest(second.value, weights))
    :alternatives(options) => options.filter_map(option => lightest(option, weights)).min()
    :counted(_, 0, _) => nothing
    :counted(body, least, _) => (try lightest(body.value, weights)).times(least)
  }
}

// Returns the smallest valid node of this kind that needs nothing from the user, such as a new
// document or an empty table. It's none if the kind, or something that it has to hold, needs
// content.
// allow(may-not-terminate): each child of a filler weighs less than the filler does.
pub fn Schema.filler<K: Key + Copy + Owned, C: Owned>(self, kind: K) -> Node<K, C>? {
  claim if result is some(node) { @users_nodes_in(node).size == 0 }

  if not @filler_weights.has(kind) { return none }
  var children = List<Node<K, C>>()
  @add_fillers(edit children, @definitions[kind].children)
  @invent(kind, children)
}

// Every filler and wrapper is made here.
fn Schema.invent<K: Key + Copy + Owned, C: Owned>(
  self,
  kind: K,
  take children: List<Node<K, C>>,
) -> Node<K, C> {
  claim identical(@users_nodes_in(result), @users_nodes(old children))

  if @definitions[kind].needs_content { panic("a kind that needs content is never invented") }
  Node { kind, children }
}

// Adds the lightest children that follow a rule. It has to have some.
fn Schema.add_fillers<K: Key + Copy + Owned, C: Owned>(
  self,
  edit children: List<Node<K, C>>,
  rule: Rule<K>,
) {
  claim identical(@users_nodes(children), @users_nodes(old children))

  // This also skips a huge count of something that may be empty.
  if rule.may_end() { return }
  match rule {
    :no_children => {}
    :child(kind) => children.push(@filler<C>(kind) else panic("a lightest rule has only fillers"))
    :pair(first, second) => {
      @add_fillers(edit children, first.value)
      @add_fillers(edit children, second.value)
    }
    :alternatives(options) => {
      weight = lightest(rule, @filler_weights)
      best = options.first_where(option => lightest(option, @filler_weights) == weight)
      @add_fillers(edit children, best else panic("some option is the lightest"))
    }
    :counted(body, least, _) => for _ in 0..least { @add_fillers(edit children, body.value) }
  }
}
