// A schema gives each of the user's kinds a rule for its children.

part schemas/building, schemas/checking, schemas/fillers, schemas/inserting, schemas/planning
part schemas/positions, schemas/refusals, schemas/runs
part schemas/caret/beside, schemas/caret/blanks, schemas/caret/building, schemas/caret/levels
part schemas/caret/pasting, schemas/caret/paths, schemas/caret/planning, schemas/caret/roughing
part terms/fitting, terms/leaving, terms/validity
part lemmas/blank_lemmas, lemmas/caret_lemmas, lemmas/check_lemmas, lemmas/filler_lemmas
part lemmas/fit_lemmas, lemmas/run_lemmas, lemmas/start_lemmas

import ./budgets { Budget, OverBudget, WorkLimit }
import ./costs { Cost, ends_per_wrapper, no_cost }
import ./nesting { Nesting }
import ./outlines { Outline }
import ./plans { Plan, Step, steps_for, steps_of }
import ./requests { Request, wrapper_end_count }
import ./routes { Route, Share }
import ./rules { Progress, Rule, count_among }
import ./search
import ./terms/parts { Part, index_holding, kinds_in, reach, spans, wrapper_count, wrappers_in }
import ./trees { Node, find_next, is_replaced, put_together, replaced_is_found, take_apart }
import ./unreachable { unreachable }

pub data Definition<K: Key + Copy + Owned> {
  kind: K,
  children: Rule<K> = :no_children,
  // Set this if a node needs something that only the user can give, such as its text or a
  // picture's address. Such a node is never invented.
  needs_content: Bool = false,
  // Set this if a paste at a caret mustn't cut such a node in two, as for a table's cell. A kind
  // that needs content is never split either.
  never_split: Bool = false,
  // Set this if a childless node should be replaced by what's pasted at a caret inside it, as for a
  // blank paragraph. It stays if anything goes into it, its parent's rule can't do without it, or
  // its parent would have no children.
  gives_way: Bool = false,
}

// Why a schema was refused. Each case names a kind.
pub type SchemaError<K: Key + Copy + Owned> =
  | defined_twice(K)
  // A rule names this kind, and nothing defines it.
  | undefined(K)
  // This kind's rule has a count that's negative, or a least count that's above its most.
  | bad_count(K)
  // This kind's rule has a choice with no options.
  | empty_choice(K)
  // No node of this kind could be valid, because its required children never end, or come to more
  // than 2^32 nodes.
  | impossible(K)

SchemaError<K: Key + Copy + Owned + Shown> is Shown {
  fn text(self) -> Text {
    match self {
      :defined_twice(kind) => "{kind} is defined twice"
      :undefined(kind) => "a rule names {kind}, which isn't defined"
      :bad_count(kind) => "the rule for {kind} has a count that's negative or out of order"
      :empty_choice(kind) => "the rule for {kind} has a choice with no options"
      :impossible(kind) => "a valid {kind} would have no end, or more than {max_nodes} nodes"
    }
  }
}

pub type Schema<K: Key + Copy + Owned> {
  definitions: Map<K, Definition<K>>,
  // This has just the kinds that can be invented as fillers.
  filler_weights: Map<K, Weight>,
  // These are in order of rank.
  ranked_kinds: List<K>,
  outlines: List<Outline<K>>,
  nestings: Map<Rank, Nesting>,
  // How many parts the largest rule has.
  most_parts: Int,
}
  claim identical(@ranked_kinds, @definitions.keys())
  claim every kind, definition in @definitions {
    definition.kind == kind and is_well_formed(definition.children, @ranked_kinds)
  }
  claim @outlines.size == @definitions.size and every rank, outline in @outlines {
    outline.is_complete(@ranked_kinds)
      and outline.stands_for(0, @definitions.value_at(rank).children)
  }
  claim every kind, _ in @filler_weights {
    @definitions.get(kind) is some(definition)
      and not definition.needs_content
      and is_attained(definition, @filler_weights)
  }
  claim every _, definition in @definitions {
    definition.needs_content or is_settled(definition, @filler_weights)
  }

// Lists of kinds come back in the order of these definitions. Where several kinds would do equally
// well as a filler or a wrapper, the one that's defined first is used.
pub fn Schema.new(definitions: [Definition<K>]) -> Schema<K> fails SchemaError<K> {
  spec kinds = definitions.map(definition => definition.kind)
  spec are_well_formed = (every at in 0..kinds.size { not kinds[..at].has(kinds[at]) })
    and every definition in definitions { is_well_formed(definition.children, kinds) }

  claim if are_well_formed { succeeds or fails :impossible(_) } else { fails }
  claim if succeeds { identical(result.kinds(), kinds) }
  claim if succeeds {
    every definition in definitions { identical(result.definition(definition.kind), definition) }
  }

  var by_kind = Map<K, Definition<K>>()
  for at, definition in definitions {
    invariant identical(by_kind.keys(), kinds[..at])
    invariant every earlier in 0..at { identical(by_kind.value_at(earlier), definitions[earlier]) }

    if by_kind.has(definition.kind) { fail :defined_twice(definition.kind) }
    by_kind[definition.kind] = definition
  }

  for definition in definitions { check_rule(definition.children, definition.kind, by_kind) }

  possible = smallest_nodes(definitions, _ => true)
  for definition in definitions {
    if not possible.has(definition.kind) { fail :impossible(definition.kind) }
  }

  filler_weights = smallest_nodes(definitions, definition => not definition.needs_content)
  ranked_kinds = by_kind.keys()
  outlines = definitions.map(definition => Outline<K>.of(definition.children, ranked_kinds))
  var nestings = Map<Rank, Nesting>()
  for rank in 0..outlines.size { nestings[rank] = Nesting.of(rank, outlines) else continue }
  most_parts = definitions.map(definition => definition.children.part_count()).max() else 0
  Schema { definitions: by_kind, filler_weights, ranked_kinds, outlines, nestings, most_parts }
}

fn check_rule<K: Key + Copy + Owned>(rule: Rule<K>, owner: K, defined: Map<K, Definition<K>>)
    fails SchemaError<K> {
  claim succeeds == is_well_formed(rule, defined.keys())

  match rule {
    :no_children => {}
    :child(kind) => if not defined.has(kind) { fail :undefined(kind) }
    :pair(first, second) => {
      check_rule(first.value, owner, defined)
      check_rule(second.value, owner, defined)
    }
    :alternatives(options) => {
      if options.is_empty() { fail :empty_choice(owner) }
      for option in options.value { check_rule(option, owner, defined) }
    }
    :counted(body, least, most) => {
      if least < 0 or (most is some(limit) and limit < least) { fail :bad_count(owner) }
      check_rule(body.value, owner, defined)
    }
  }
}

// Returns every kind, in the order that they were defined.
pub fn Schema.kinds(self) -> List<K> { @definitions.keys() }

// Returns none for a kind that isn't defined.
pub fn Schema.definition(self, kind: K) -> read Definition<K>? { @definitions.get(kind) }

// A kind's place among the definitions. The search uses these in place of the user's kinds.
internal type Rank = Size

internal fn Schema.ranked_kinds(self) -> [K] { @ranked_kinds }
internal fn Schema.outline(self, rank: Rank) -> read Outline<K> { @outlines[rank] }
internal fn Schema.nestings(self) -> read Map<Rank, Nesting> { @nestings }
internal fn Schema.rank(self, kind: K) -> Rank? { try @definitions.position(kind) }
internal fn Schema.ranked(self, rank: Rank) -> read Definition<K> { @definitions.value_at(rank) }

internal fn Schema.can_wrap(self, rank: Rank) -> Bool {
  definition = @ranked(rank)
  not definition.needs_content and definition.children is not :no_children
}

internal fn Schema.filler_cost(self, rank: Rank) -> Cost? {
  (try @filler_weights.get(@ranked(rank).kind)).cost()
}

// Returns the cost of the cheapest fillers that follow a rule, if any do.
internal fn Schema.cost_to_fill(self, rule: Rule<K>) -> Cost? {
  (try lightest(rule, @filler_weights)).cost()
}
