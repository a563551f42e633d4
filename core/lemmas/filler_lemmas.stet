// The steps that the claims about fillers need.

part of schemas

// A kind with no weight counts as having too many nodes.
spec fn nodes_of<K: Key + Copy + Owned>(kind: K, weights: Map<K, Weight>) -> Int {
  claim result >= 0

  if weights.get(kind) is some(weight) { weight.nodes } else { max_nodes + 1 }
}

spec fn nodes_in<K: Key + Copy + Owned>(kinds: [K], weights: Map<K, Weight>) -> Int {
  claim result >= 0

  kinds.sum(kind => nodes_of(kind, weights))
}

// What `lightest` works out, with no limit on the result.
spec fn fewest_nodes<K: Key + Copy + Owned>(rule: Rule<K>, weights: Map<K, Weight>) -> Int {
  claim result >= 0

  match rule {
    :no_children => 0
    :child(kind) => nodes_of(kind, weights)
    :pair(first, second) => fewest_nodes(first.value, weights) + fewest_nodes(second.value, weights)
    :alternatives(options) => fewest_among(options.value, options.size, weights)
    :counted(body, least, _) => if least <= 0 {
      0
    } else {
      least * fewest_nodes(body.value, weights)
    }
  }
}

spec fn fewest_among<K: Key + Copy + Owned>(
  options: [Rule<K>],
  count: Int,
  weights: Map<K, Weight>,
) -> Int {
  claim 0 <= result <= max_nodes + 1
  claim if count <= options.size {
    every at in 0..count { result <= fewest_nodes(options[at], weights) }
  }

  claim result > max_nodes or any option in options { result == fewest_nodes(option, weights) }

  if not 0 < count <= options.size { return max_nodes + 1 }
  min(fewest_among(options, count - 1, weights), fewest_nodes(options[count - 1], weights))
}

// Another pass wouldn't find a smaller node of this kind.
spec fn is_settled<K: Key + Copy + Owned>(
  definition: Definition<K>,
  weights: Map<K, Weight>,
) -> Bool {
  nodes_of(definition.kind, weights) <= 1 + fewest_nodes(definition.children, weights)
}

// Some node of this kind is as small as its weight says.
spec fn is_attained<K: Key + Copy + Owned>(
  definition: Definition<K>,
  weights: Map<K, Weight>,
) -> Bool {
  1 + fewest_nodes(definition.children, weights) <= nodes_of(definition.kind, weights)
}

spec fn is_lightest_of<K: Key + Copy + Owned>(
  best: Choice?,
  options: [Rule<K>],
  count: Int,
  weights: Map<K, Weight>,
) -> Bool {
  fewest = fewest_among(options, count, weights)
  choice = best else return fewest > max_nodes
  choice.index < options.size
    and choice.weight.nodes == fewest
    and fewest_nodes(options[choice.index], weights) == fewest
}

spec fn total_nodes<K: Key + Copy + Owned, C: Owned>(nodes: [Node<K, C>]) -> Int {
  nodes.sum(node => node_count(node))
}

proof fn lighter_weights<K: Key + Copy + Owned>(
  rule: Rule<K>,
  weights: Map<K, Weight>,
  heavier: Map<K, Weight>,
) {
  require every kind: K { nodes_of(kind, weights) <= nodes_of(kind, heavier) }
  claim fewest_nodes(rule, weights) <= fewest_nodes(rule, heavier)

  match rule {
    :no_children | :child(_) => {}
    :pair(first, second) => {
      lighter_weights(first.value, weights, heavier)
      lighter_weights(second.value, weights, heavier)
    }
    :alternatives(options) => {
      prove every option in options.value {
        fewest_nodes(option, weights) <= fewest_nodes(option, heavier)
      } by {
        lighter_weights(option, weights, heavier)
      }
    }
    :counted(body, _, _) => lighter_weights(body.value, weights, heavier)
  }
}

spec fn Schema.adds_fillers<K: Key + Copy + Owned, C: Owned>(
  self,
  before: [Node<K, C>],
  after: [Node<K, C>],
) -> Bool {
  before.size <= after.size and every at, node in after {
    if at < before.size { identical(node, before[at]) } else { @is_filler(node) }
  }
}

proof fn none_is_lighter<K: Key + Copy + Owned>(
  rule: Rule<K>,
  kinds: [K],
  weights: Map<K, Weight>,
) {
  claim if rule.matches(kinds) { fewest_nodes(rule, weights) <= nodes_in(kinds, weights) }

  match rule {
    :no_children | :child(_) => {}
    :pair(first, second) => {
      prove every cut in 0..kinds.size + 1 {
        if first.matches(kinds[..cut]) and second.matches(kinds[cut..]) {
          fewest_nodes(rule, weights) <= nodes_in(kinds, weights)
        }
      } by {
        none_is_lighter(first.value, kinds[..cut], weights)
        none_is_lighter(second.value, kinds[cut..], weights)
      }
    }
    :alternatives(options) => {
      prove every option in options.value {
        if option.matches(kinds) { fewest_nodes(rule, weights) <= nodes_in(kinds, weights) }
      } by {
        none_is_lighter(option, kinds, weights)
      }
    }
    :counted(body, least, most) => {
      prove every start in 0..kinds.size + 1 {
        every end in start..kinds.size + 1 {
          if body.matches(kinds[start..end]) {
            fewest_nodes(body.value, weights) <= nodes_in(kinds[start..end], weights)
          }
        }
      } by {
        none_is_lighter(body.value, kinds[start..end], weights)
      }

      runs_add_up(body.value, least, most is not none, most else 0, kinds, 0, weights)
    }
  }
}

proof fn runs_add_up<K: Key + Copy + Owned>(
  body: Rule<K>,
  least: Int,
  is_limited: Bool,
  most: Int,
  kinds: [K],
  from: Int,
  weights: Map<K, Weight>,
) {
  require 0 <= from <= kinds.size
  require every start in 0..kinds.size + 1 {
    every end in start..kinds.size + 1 {
      if body.matches(kinds[start..end]) {
        fewest_nodes(body, weights) <= nodes_in(kinds[start..end], weights)
      }
    }
  }

  claim if least > 0 and rules.repeats(body, least, is_limited, most, kinds[from..]) {
    least * fewest_nodes(body, weights) <= nodes_in(kinds[from..], weights)
  }

  decreases kinds.size - from

  rest = kinds[from..]
  lower = if is_limited { most - 1 } else { 0 }
  prove every cut in 1..rest.size + 1 {
    if least > 0
        and body.matches(rest[..cut])
        and rules.repeats(body, max(least - 1, 0), is_limited, lower, rest[cut..]) {
      least * fewest_nodes(body, weights) <= nodes_in(rest, weights)
    }
  } by {
    runs_add_up(body, max(least - 1, 0), is_limited, lower, kinds, from + cut, weights)
  }
}

proof fn Schema.weight_is_least<K: Key + Copy + Owned, C: Owned>(self, node: Node<K, C>) {
  claim if @is_filler(node) { nodes_of(node.kind, @filler_weights) <= node_count(node) }

  if @is_filler(node) {
    prove every child in node.children {
      nodes_of(child.kind, @filler_weights) <= node_count(child)
    } by {
      @weight_is_least(child)
    }

    none_is_lighter(@definitions[node.kind].children, kinds_of(node.children), @filler_weights)
  }
}
