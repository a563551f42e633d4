// Works out the smallest valid node of each kind, which is what's invented when one is required.

part of schemas

// Counts multiply from level to level, so a small schema can ask for a node that no memory could
// hold. This many would take hundreds of gigabytes, and a larger one counts as impossible.
const max_nodes = 1 << 32

// How much is invented. Of two choices with equally many nodes, the better has the lower sum of
// ranks.
data Weight { nodes: Int, ranks: Int } where 0 <= nodes <= max_nodes

Weight is Ordered

const weightless = Weight { nodes: 0, ranks: 0 }

fn Weight.cost(self) -> Cost { Cost.of_fillers(@nodes, @ranks) }

// Returns none if that's too many nodes.
fn Weight.plus(self, other: Weight) -> Weight? {
  nodes = @nodes + other.nodes
  if nodes <= max_nodes { Weight { nodes, ranks: @ranks + other.ranks } } else { none }
}

// Returns none if that's too many nodes.
fn Weight.times(self, count: Int) -> Weight? {
  nodes = try @nodes.checked_mul(count)
  if nodes <= max_nodes { Weight { nodes, ranks: @ranks * count } } else { none }
}

// Returns the weight of each kind's smallest valid node, among those that are made of usable kinds
// alone. A kind that has no such node is left out.
fn smallest_nodes<K: Key + Copy + Owned>(
  definitions: [Definition<K>],
  is_usable: fn(Definition<K>) -> Bool,
) -> Map<K, Weight> {
  claim every kind, _ in result {
    any definition in definitions {
      definition.kind == kind and is_usable(definition) and is_attained(definition, result)
    }
  }

  claim every definition in definitions {
    if is_usable(definition) { is_settled(definition, result) }
  }

  var weights = Map<K, Weight>()

  // A smallest node never holds another of its own kind, so there's at most a pass for each kind.
  loop {
    invariant every kind, _ in weights {
      any definition in definitions {
        definition.kind == kind and is_usable(definition) and is_attained(definition, weights)
      }
    }

    var has_improved = false
    for rank, definition in definitions {
      invariant every kind, _ in weights {
        any other in definitions {
          other.kind == kind and is_usable(other) and is_attained(other, weights)
        }
      }

      invariant has_improved or every earlier in definitions[..rank] {
        if is_usable(earlier) { is_settled(earlier, weights) }
      }

      if not is_usable(definition) { continue }
      children = lightest(definition.children, weights) else continue
      weight = children.plus(Weight { nodes: 1, ranks: rank }) else continue
      if weights.get(definition.kind) is some(known) and known <= weight { continue }
      spec heavier = weights
      weights[definition.kind] = weight
      prove every other in definitions {
        fewest_nodes(other.children, weights) <= fewest_nodes(other.children, heavier)
      } by {
        lighter_weights(other.children, weights, heavier)
      }

      has_improved = true
    }

    if not has_improved { return weights }
  }
}

// Returns the weight of the lightest children that follow the rule, using only the kinds in
// `weights`.
fn lightest<K: Key + Copy + Owned>(rule: Rule<K>, weights: Map<K, Weight>) -> Weight? {
  claim if fewest_nodes(rule, weights) <= max_nodes {
    result is some(weight) and weight.nodes == fewest_nodes(rule, weights)
  }

  claim if result is some(weight) { weight.nodes == fewest_nodes(rule, weights) }

  match rule {
    :no_children => weightless
    :child(kind) => weights.get(kind)
    :pair(first, second) =>
      (try lightest(first.value, weights)).plus(try lightest(second.value, weights))
    :alternatives(options) => (try lightest_option(options.value, weights)).weight
    :counted(_, least, _) if least <= 0 => weightless
    :counted(body, least, _) => (try lightest(body.value, weights)).times(least)
  }
}

type Choice { index: Size, weight: Weight }

// A tie goes to the first.
fn lightest_option<K: Key + Copy + Owned>(options: [Rule<K>], weights: Map<K, Weight>) -> Choice? {
  claim is_lightest_of(result, options, options.size, weights)

  var best: Choice? = none
  for index, option in options {
    weight = lightest(option, weights) else continue
    if best is some(known) and known.weight <= weight { continue }
    best = Choice { index, weight }
  }

  best
}

// Returns the smallest valid node of this kind that needs nothing from the user, such as a new
// document or an empty table. It's none if the kind, or something that it has to hold, needs
// content.
// allow(may-not-terminate): each child of a filler weighs less than the filler does.
pub fn Schema.filler<K: Key + Copy + Owned, C: Owned>(self, kind: K) -> Node<K, C>? {
  claim (result is not none) == @has_filler(kind)
  claim if result is some(node) { node.kind == kind and @is_filler(node) }
  claim if result is some(node) { node_count(node) <= nodes_of(kind, @filler_weights) }

  if not @filler_weights.has(kind) { return none }
  var children = List<Node<K, C>>()
  @add_fillers(edit children, @definitions[kind].children)
  Node { kind, children }
}

// There's a filler of any kind that could have one, within the limit, and it's as small as any.
pub proof fn Schema.no_filler_is_missed<K: Key + Copy + Owned, C: Owned>(self, node: Node<K, C>) {
  claim if @is_filler(node) and node_count(node) <= 1 << 32 { @has_filler(node.kind) }
  claim if @is_filler(node) and @filler<C>(node.kind) returns some(made) {
    node_count(made) <= node_count(node)
  }

  @weight_is_least(node)
}

// Adds the lightest children that follow a rule. It has to have some.
fn Schema.add_fillers<K: Key + Copy + Owned, C: Owned>(
  self,
  edit children: List<Node<K, C>>,
  rule: Rule<K>,
) {
  proved require is_well_formed(rule, @ranked_kinds)
    and fewest_nodes(rule, @filler_weights) <= max_nodes
  claim total_nodes(children) <= total_nodes(old children) + fewest_nodes(rule, @filler_weights)
  claim @adds_fillers(old children, children)
  claim rule.matches(kinds_of(children)[(old children).size..])

  spec start = children.size

  // This also skips a huge count of something that may be empty.
  if rule.may_end() { return }
  match rule {
    :no_children => {}
    :child(kind) => children.push(@filler<C>(kind) else unreachable())
    :pair(first, second) => {
      @add_fillers(edit children, first.value)
      @add_fillers(edit children, second.value)
    }
    :alternatives(options) => {
      best = lightest_option(options.value, @filler_weights) else unreachable()
      @add_fillers(edit children, options[best.index])
    }
    :counted(body, least, most) => {
      for count in 0..least {
        invariant total_nodes(children)
          <= total_nodes(old children) + count * fewest_nodes(body.value, @filler_weights)

        spec earlier = children
        @add_fillers(edit children, body.value)
        prove identical(
          kinds_of(children)[start..],
          kinds_of(earlier)[start..] + kinds_of(children)[earlier.size..],
        )
        proof rules.one_more_run(
          body.value,
          count,
          kinds_of(earlier)[start..],
          kinds_of(children)[earlier.size..],
        )
      }

      proof rules.repeats_of_runs(
        body.value,
        least,
        least,
        most is not none,
        most else 0,
        kinds_of(children)[start..],
      )
    }
  }
}
