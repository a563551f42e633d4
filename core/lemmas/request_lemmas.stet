// Which plans a request allows, and why starting again doesn't change them.

part of requests

// Counts the wrappers' ends, which is what a search pays for.
pub spec fn wrapper_end_count<K: Key + Copy + Owned>(parts: [Part<K>]) -> Int {
  ends_per_wrapper * wrapper_count(parts)
}

pub spec fn Request.suits<K: Key + Copy + Owned>(self, schema: Schema<K>) -> Bool {
  @parent < schema.kind_count()
    and @paste_start <= @paste_end <= @kinds.size
    and @filler_costs.size == schema.kind_count()
    and @has_plain_fillers()
    and every key, most in @caps {
      @is_shared() or (key.0 is some(wrapper) and schema.has_cap(wrapper, key.1, most))
    }
}

pub spec fn Request.has_plain_fillers(self) -> Bool {
  every cost in @filler_costs {
    if cost is some(known) { known.wrapper_ends == 0 }
  }
}

pub spec fn Request.may_fill(self, column: Int, kind: Int) -> Bool {
  (@is_probe and column == @paste_end)
    or (0 <= kind < @filler_costs.size and @filler_costs[kind] is not none)
}

// Whether a search may choose these parts as the parent's children. A shared paste has no plan.
pub spec fn Request.is_met_by<K: Key + Copy + Owned>(
  self,
  schema: Schema<K>,
  parts: [Part<K>],
) -> Bool {
  not @is_shared()
    and spans(parts, 0, @kinds.size)
    and schema.rule_at(@parent).matches(kinds_in(parts))
    and every part in parts { @allows(schema, part, true) }
}

pub spec fn Request.allows<K: Key + Copy + Owned>(
  self,
  schema: Schema<K>,
  part: Part<K>,
  in_parent: Bool,
) -> Bool {
  kind = schema.rank(part.kind) else return false
  match part.origin {
    :given => part.to == part.from + 1 and @next_kind(part.from, in_parent) == kind
    :filler => part.to == part.from and @may_fill(part.from, kind)
    :wrapper => @may_wrap
      and @paste_start <= part.from < part.to <= @paste_end
      and schema.can_wrap(kind)
      and spans(part.inside, part.from, part.to)
      and schema.rule_at(kind).matches(kinds_in(part.inside))
      and every inner in part.inside { @allows(schema, inner, false) }
  }
}

// Starting again doesn't change what a search may choose.
pub proof fn Request.has_same_plans<K: Key + Copy + Owned>(
  self,
  schema: Schema<K>,
  other: Request,
) {
  require identical(other, Request { ..self, pass: other.pass })

  claim every parts: List<Part<K>> {
    other.is_met_by(schema, parts) == @is_met_by(schema, parts)
  } by {
    prove every part in parts {
      other.allows(schema, part, true) == @allows(schema, part, true)
    } by {
      @allows_same(schema, other, part, true)
    }
  }
}

proof fn Request.allows_same<K: Key + Copy + Owned>(
  self,
  schema: Schema<K>,
  other: Request,
  part: Part<K>,
  in_parent: Bool,
) {
  require identical(other, Request { ..self, pass: other.pass })

  claim other.allows(schema, part, in_parent) == @allows(schema, part, in_parent)

  prove every inner in part.inside {
    other.allows(schema, inner, false) == @allows(schema, inner, false)
  } by {
    @allows_same(schema, other, inner, false)
  }
}
