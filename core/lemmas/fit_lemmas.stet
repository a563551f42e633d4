// The steps that the claims about insertions need.

part of schemas

internal spec fn Schema.kind_count(self) -> Int { @definitions.size }

internal spec fn Schema.rule_at(self, rank: Int) -> Rule<K> {
  if 0 <= rank < @definitions.size { @definitions.value_at(rank).children } else { :no_children }
}

spec fn Gap.with_paste(self, pasted: [K]) -> Paste<K> {
  Paste {
    parent: @parent,
    given: @before + pasted + @after,
    start: @before.size,
    end: @before.size + pasted.size,
  }
}

spec fn Gap.is_at<K: Key + Copy + Owned, C: Owned>(
  self,
  tree: Node<K, C>,
  position: [Int],
) -> Bool {
  position.size > 0
    and tree.find(position[..position.size - 1]) is some(parent)
    and @before.size == position[position.size - 1]
    and @before.size <= parent.children.size
    and @parent == parent.kind
    and identical(@before, kinds_of(parent.children[..@before.size]))
    and identical(@after, kinds_of(parent.children[@before.size..]))
}

spec fn Schema.is_request_for(self, request: Request, paste: Paste<K>) -> Bool {
  request.suits(self)
    and not request.is_shared()
    and request.is_probe == paste.is_unfinished
    and @rank(paste.parent) == request.parent
    and request.paste_start == paste.start
    and request.paste_end == paste.end
    and request.kinds.size == paste.given.size
    and (every at, kind in paste.given { request.kinds[at] == @rank(kind) })
    and every rank, kind in @ranked_kinds {
      (request.filler_costs[rank] is not none) == @has_filler(kind)
    }
}

proof fn stays_within<K: Key + Copy + Owned>(parts: [Part<K>], from: Int, to: Int, at: Int) {
  require spans(parts, from, to)
    and 0 <= at < parts.size
    and every part in parts { part.from <= part.to }
  claim from <= parts[at].from and parts[at].to <= to
}

proof fn Schema.allowed_fits(self, request: Request, paste: Paste<K>, parts: [Part<K>]) {
  require @is_request_for(request, paste) and request.is_met_by(self, parts)
  claim @fits(paste, parts) and (request.may_wrap or has_no_wrapper(parts))

  prove every part in parts { @is_legal(paste, part) } by {
    @allowed_is_legal(request, paste, part, true)
  }
}

proof fn Schema.allowed_is_legal(
  self,
  request: Request,
  paste: Paste<K>,
  part: Part<K>,
  in_parent: Bool,
) {
  require @is_request_for(request, paste) and request.allows(self, part, in_parent)
  claim @is_legal(paste, part)

  if part.origin is :wrapper {
    prove every inner in part.inside { @is_legal(paste, inner) } by {
      @allowed_is_legal(request, paste, inner, false)
    }
  }
}

proof fn Schema.fit_is_allowed(self, request: Request, paste: Paste<K>, parts: [Part<K>]) {
  require @is_request_for(request, paste) and @fits(paste, parts)
  require request.may_wrap or has_no_wrapper(parts)
  claim request.is_met_by(self, parts)

  prove every part in parts { request.allows(self, part, true) } by {
    @legal_is_allowed(request, paste, part, true)
  }
}

proof fn Schema.legal_is_allowed(
  self,
  request: Request,
  paste: Paste<K>,
  part: Part<K>,
  in_parent: Bool,
) {
  require @is_request_for(request, paste) and @is_legal(paste, part)
  require request.may_wrap or part.origin is not :wrapper
  require in_parent or (paste.start <= part.from and part.to <= paste.end)
  claim request.allows(self, part, in_parent)

  if part.origin is :wrapper {
    prove every at, inner in part.inside { request.allows(self, inner, false) } by {
      stays_within(part.inside, part.from, part.to, at)
      @legal_is_allowed(request, paste, inner, false)
    }
  }
}

// A valid parent's children fit as they are.
proof fn Schema.valid_tree_can_start<K: Key + Copy + Owned, C: Owned>(
  self,
  tree: Node<K, C>,
  position: [Int],
) {
  require @is_valid(tree) and tree.has_position(position)
  claim @can_start(tree, position, [], false)

  @valid_within(tree, position[..position.size - 1])
  if tree.find(position[..position.size - 1]) is some(parent)
      and paste_at(tree, position, []) is some(paste) {
    @fits_as_given(Paste { ..paste, is_unfinished: true })
  }
}

spec fn given_parts<K: Key + Copy + Owned>(kinds: [K], count: Size) -> [Part<K>] {
  claim if count <= kinds.size { result.size == count }
  claim every at, part in result {
    at < kinds.size
      and part.kind == kinds[at]
      and part.origin is :given
      and part.from == at
      and part.to == at + 1
  }

  if not 0 < count <= kinds.size { return [] }
  given_parts(kinds, count - 1)
    + [Part { kind: kinds[count - 1], origin: :given, from: count - 1, to: count }]
}

proof fn Schema.fits_as_given(self, paste: Paste<K>) {
  require @permits(paste.parent, paste.given) and paste.given.size <= Size.max_items()

  spec as_given = given_parts(paste.given, paste.given.size)

  claim @fits(paste, as_given) and has_no_wrapper(as_given)

  names_what_it_matches(@definitions[paste.parent].children, @ranked_kinds, paste.given)
}

proof fn only_takes<K: Key + Copy + Owned>(kinds: [K], count: Size) {
  require count <= kinds.size

  spec steps = steps_for(given_parts(kinds, count))

  claim steps.size == count and plans.adds_nothing(steps)
  claim wrapper_count(given_parts(kinds, count)) == 0

  decreases count

  if count > 0 { only_takes(kinds, count - 1) }
}

proof fn names_what_it_matches<K: Key + Copy + Owned>(rule: Rule<K>, named: [K], kinds: [K]) {
  require is_well_formed(rule, named)
  claim if rule.matches(kinds) {
    every kind in kinds { named.has(kind) }
  }

  match rule {
    :no_children | :child(_) => {}
    :pair(first, second) => {
      prove every cut in 0..kinds.size + 1 {
        if first.matches(kinds[..cut]) and second.matches(kinds[cut..]) {
          every kind in kinds { named.has(kind) }
        }
      } by {
        names_what_it_matches(first.value, named, kinds[..cut])
        names_what_it_matches(second.value, named, kinds[cut..])
      }
    }
    :alternatives(options) => {
      prove every option in options.value {
        if option.matches(kinds) {
          every kind in kinds { named.has(kind) }
        }
      } by {
        names_what_it_matches(option, named, kinds)
      }
    }
    :counted(body, least, most) => {
      prove every start in 0..kinds.size + 1 {
        every end in start..kinds.size + 1 {
          if body.matches(kinds[start..end]) {
            every kind in kinds[start..end] { named.has(kind) }
          }
        }
      } by {
        names_what_it_matches(body.value, named, kinds[start..end])
      }

      runs_are_named(body.value, least, most is not none, most else 0, named, kinds, 0)
    }
  }
}

proof fn runs_are_named<K: Key + Copy + Owned>(
  body: Rule<K>,
  least: Int,
  is_limited: Bool,
  most: Int,
  named: [K],
  kinds: [K],
  from: Int,
) {
  require 0 <= from <= kinds.size
  require every start in 0..kinds.size + 1 {
    every end in start..kinds.size + 1 {
      if body.matches(kinds[start..end]) {
        every kind in kinds[start..end] { named.has(kind) }
      }
    }
  }

  claim if rules.repeats(body, least, is_limited, most, kinds[from..]) {
    every at in from..kinds.size { named.has(kinds[at]) }
  }

  decreases kinds.size - from

  rest = kinds[from..]
  lower = if is_limited { most - 1 } else { 0 }
  prove every cut in 1..rest.size + 1 {
    if body.matches(rest[..cut])
        and rules.repeats(body, max(least - 1, 0), is_limited, lower, rest[cut..]) {
      every at in from..kinds.size { named.has(kinds[at]) }
    }
  } by {
    runs_are_named(body, max(least - 1, 0), is_limited, lower, named, kinds, from + cut)
  }
}

proof fn Schema.valid_within<K: Key + Copy + Owned, C: Owned>(self, tree: Node<K, C>, path: [Int]) {
  claim if @is_valid(tree) and tree.find(path) is some(node) { @is_valid(node) }
  decreases path.size

  if path.size > 0 and 0 <= path[0] < tree.children.size {
    @valid_within(tree.children[path[0]], path[1..])
  }
}

proof fn Schema.valid_is_excusable<K: Key + Copy + Owned, C: Owned>(
  self,
  tree: Node<K, C>,
  path: [Int],
) {
  claim if @is_valid(tree) { @is_valid_except(tree, path) }
  decreases path.size

  if path.size > 0 and 0 <= path[0] < tree.children.size {
    @valid_is_excusable(tree.children[path[0]], path[1..])
  }
}

// How far `follow` has got among the parts of the parent, or of a wrapper that's open.
spec data Cursor<K: Key + Copy + Owned> { parts: [Part<K>], from: Int, to: Int, done: Int }

spec fn Schema.is_at<K: Key + Copy + Owned, C: Owned>(
  self,
  cursor: Cursor<K>,
  nodes: [Node<K, C>],
  paste: Paste<K>,
  given: [Node<K, C>],
) -> Bool {
  0 <= cursor.done <= cursor.parts.size
    and spans(cursor.parts, cursor.from, cursor.to)
    and (every part in cursor.parts { @is_legal(paste, part) })
    and nodes.size == cursor.done
    and every at, node in nodes { @is_made(node, cursor.parts[at], given) }
}

// Each cursor of the trail is at the wrapper that the next is inside, and `inner` comes after them.
spec fn Schema.is_trail<K: Key + Copy + Owned, C: Owned>(
  self,
  trail: [Cursor<K>],
  inner: Cursor<K>,
  enclosing: [(K, List<Node<K, C>>)],
  parts: [Part<K>],
  paste: Paste<K>,
  given: [Node<K, C>],
) -> Bool {
  decreases trail.size

  if trail.size != enclosing.size { return false }
  if trail.size == 0 {
    return identical(inner.parts, parts) and inner.to == given.size
  }

  last = trail.size - 1
  outer = trail[last]
  if not 0 <= outer.done < outer.parts.size { return false }
  wrapper = outer.parts[outer.done]
  wrapper.origin is :wrapper
    and wrapper.kind == enclosing[last].0
    and identical(inner.parts, wrapper.inside)
    and inner.to == wrapper.to
    and @is_at(outer, enclosing[last].1, paste, given)
    and @is_trail(trail[..last], outer, enclosing[..last], parts, paste, given)
}

// The steps that come after those inside the innermost wrapper.
spec fn steps_after<K: Key + Copy + Owned>(trail: [Cursor<K>]) -> [Step<K>] {
  if trail.size == 0 { return [] }
  outer = trail[trail.size - 1]
  if not 0 <= outer.done < outer.parts.size { return [] }
  [Step<K>.close] + steps_for(outer.parts[outer.done + 1..]) + steps_after(trail[..trail.size - 1])
}

spec fn steps_left<K: Key + Copy + Owned>(trail: [Cursor<K>], cursor: Cursor<K>) -> [Step<K>] {
  opaque

  if not 0 <= cursor.done <= cursor.parts.size { return [] }
  steps_for(cursor.parts[cursor.done..]) + steps_after(trail)
}

spec fn Cursor.next(self) -> Cursor<K> { Cursor { ..self, done: @done + 1 } }

spec fn Cursor.inner(self) -> Cursor<K> {
  if not 0 <= @done < @parts.size { return self }
  Cursor { parts: @parts[@done].inside, from: @parts[@done].from, to: @parts[@done].to, done: 0 }
}

proof fn next_step<K: Key + Copy + Owned>(trail: [Cursor<K>], cursor: Cursor<K>) {
  require 0 <= cursor.done <= cursor.parts.size
  require trail.size == 0 or 0 <= trail[trail.size - 1].done < trail[trail.size - 1].parts.size

  spec left = steps_left(trail, cursor)

  claim if cursor.done < cursor.parts.size {
    part = cursor.parts[cursor.done]
    match part.origin {
      :given => identical(left, [Step<K>.take_given] + steps_left(trail, cursor.next()))
      :filler => identical(left, [Step<K>.fill(part.kind)] + steps_left(trail, cursor.next()))
      :wrapper =>
        identical(left, [Step<K>.open(part.kind)] + steps_left(trail + [cursor], cursor.inner()))
    }
  } else if trail.size > 0 {
    identical(
      left,
      [Step<K>.close] + steps_left(trail[..trail.size - 1], trail[trail.size - 1].next()),
    )
  } else {
    left.size == 0
  }

  if cursor.done < cursor.parts.size {
    part = cursor.parts[cursor.done]
    prove identical(
      steps_for(cursor.parts[cursor.done..]),
      steps_of(part) + steps_for(cursor.parts[cursor.done + 1..]),
    )
  }
}

proof fn Schema.filler_is_valid<K: Key + Copy + Owned, C: Owned>(self, node: Node<K, C>) {
  require @is_filler(node)
  claim @is_valid(node) and @users_nodes_in(node).size == 0

  prove every child in node.children { @is_valid(child) and @users_nodes_in(child).size == 0 } by {
    @filler_is_valid(child)
  }
}

proof fn Schema.made_is_valid<K: Key + Copy + Owned, C: Owned>(
  self,
  node: Node<K, C>,
  part: Part<K>,
  paste: Paste<K>,
  given: [Node<K, C>],
) {
  require @is_made(node, part, given) and @is_legal(paste, part)
  require identical(paste.given, kinds_of(given))
    and every each_given in given { @is_valid(each_given) }
  claim node.kind == part.kind and @is_valid(node)

  if part.origin is :filler { @filler_is_valid(node) }
  if part.origin is :wrapper {
    prove every at, inner in part.inside {
      node.children[at].kind == inner.kind and @is_valid(node.children[at])
    } by {
      @made_is_valid(node.children[at], inner, paste, given)
    }
  }
}

proof fn Schema.made_keeps_order<K: Key + Copy + Owned, C: Owned>(
  self,
  node: Node<K, C>,
  part: Part<K>,
  paste: Paste<K>,
  given: [Node<K, C>],
) {
  require @is_made(node, part, given) and @is_legal(paste, part) and part.from <= given.size
  claim @holds(node, part, given)

  if part.origin is :filler { @filler_is_valid(node) }
  if part.origin is :wrapper {
    prove every at, inner in part.inside {
      inner.from > given.size or @holds(node.children[at], inner, given)
    } by {
      if inner.from <= given.size { @made_keeps_order(node.children[at], inner, paste, given) }
    }

    @runs_join(node.children, part.inside, part.inside.size, part.from, part.to, given)
  }
}

// The user's nodes in this one are those in the part's stretch of the given nodes.
spec fn Schema.holds<K: Key + Copy + Owned, C: Owned>(
  self,
  node: Node<K, C>,
  part: Part<K>,
  given: [Node<K, C>],
) -> Bool {
  part.from <= part.to <= given.size
    and identical(@users_nodes_in(node), @users_nodes(given[part.from..part.to]))
}

proof fn Schema.runs_join<K: Key + Copy + Owned, C: Owned>(
  self,
  nodes: [Node<K, C>],
  parts: [Part<K>],
  count: Int,
  from: Int,
  to: Int,
  given: [Node<K, C>],
) {
  require 0 <= count <= parts.size
    and nodes.size == parts.size
    and 0 <= from <= given.size
    and spans(parts, from, to)
  require every at, part in parts { part.from > given.size or @holds(nodes[at], part, given) }

  spec end = reach(parts, count, from)

  claim from <= end <= given.size
    and identical(@users_nodes(nodes[..count]), @users_nodes(given[from..end]))

  decreases count

  if count > 0 { @runs_join(nodes, parts, count - 1, from, to, given) }
}

proof fn Schema.rebuilt_is_right<K: Key + Copy + Owned, C: Owned>(
  self,
  tree: Node<K, C>,
  earlier: Node<K, C>,
  position: [Int],
  pasted: [Node<K, C>],
  paste: Paste<K>,
  parts: [Part<K>],
) {
  require @is_rebuilt(tree, earlier, position, pasted, parts) and @fits(paste, parts)
  require identical(paste_at(earlier, position, kinds_of(pasted)), paste)
  require @is_valid_except(earlier, position[..position.size - 1])
    and every node in pasted { @is_valid(node) }
  claim @is_valid(tree)
  claim identical(@users_nodes_in(tree), @users_nodes_with(earlier, position, pasted))
  decreases position.size

  index = position[0]
  if position.size == 1 {
    given = earlier.children[..index] + pasted + earlier.children[index..]
    prove identical(paste.given, kinds_of(given))
    prove every node in given { @is_valid(node) }
    prove every at, part in parts {
      tree.children[at].kind == part.kind and @is_valid(tree.children[at])
    } by {
      @made_is_valid(tree.children[at], part, paste, given)
    }

    prove identical(kinds_of(tree.children), kinds_in(parts))
    prove every at, part in parts {
      part.from > given.size or @holds(tree.children[at], part, given)
    } by {
      if part.from <= given.size { @made_keeps_order(tree.children[at], part, paste, given) }
    }

    @runs_join(tree.children, parts, parts.size, 0, given.size, given)
    prove identical(tree.children[..parts.size], tree.children)
      and identical(given[0..given.size], given)
    prove identical(@users_nodes(tree.children), @users_nodes(given))
  } else {
    paste_below(earlier, position, kinds_of(pasted))
    prove identical(position[..position.size - 1][1..], position[1..][..position.size - 2])
    @rebuilt_is_right(
      tree.children[index],
      earlier.children[index],
      position[1..],
      pasted,
      paste,
      parts,
    )
    prove identical(kinds_of(tree.children), kinds_of(earlier.children))
    prove identical(
      tree.children,
      earlier.children[..index] + [tree.children[index]] + earlier.children[index + 1..],
    )
  }
}

proof fn paste_below<K: Key + Copy + Owned, C: Owned>(
  tree: Node<K, C>,
  position: [Int],
  pasted: [K],
) {
  require position.size > 1 and paste_at(tree, position, pasted) is not none
  claim 0 <= position[0] < tree.children.size
    and identical(
      paste_at(tree.children[position[0]], position[1..], pasted),
      paste_at(tree, position, pasted),
    )
}

proof fn Schema.replaced_is_rebuilt<K: Key + Copy + Owned, C: Owned>(
  self,
  tree: Node<K, C>,
  earlier: Node<K, C>,
  position: [Int],
  pasted: [Node<K, C>],
  parts: [Part<K>],
  parent: Node<K, C>,
) {
  require position.size > 0 and is_replaced(tree, earlier, position[..position.size - 1], parent)
  require earlier.find(position[..position.size - 1]) is some(original)
    and @is_rebuilt(parent, original, position[position.size - 1..], pasted, parts)
  claim @is_rebuilt(tree, earlier, position, pasted, parts)
  decreases position.size

  if position.size > 1 {
    index = position[0]
    @replaced_is_rebuilt(
      tree.children[index],
      earlier.children[index],
      position[1..],
      pasted,
      parts,
      parent,
    )
  }
}
