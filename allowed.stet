// Checks a tree's ordered children against content rules, says what may be inserted at any
// position, and finds the wrappers, fillers or splits that make an insertion legal.

pub module

import ./core/budgets
import ./core/rules
import ./core/schemas
import ./core/trees
import ./core/terms/parts

pub type Paste<K> = schemas.Paste<K>
pub type Climb<K, C> = schemas.Climb<K, C>
pub type Stage<K, C> = schemas.Stage<K, C>

pub type Origin = parts.Origin

pub type Part<K> = parts.Part<K>

pub type Rule<K: Key + Copy + Owned> = rules.Rule<K>
pub type Definition<K: Key + Copy + Owned> = schemas.Definition<K>
pub type Schema<K: Key + Copy + Owned> = schemas.Schema<K>
pub type SchemaError<K: Key + Copy + Owned> = schemas.SchemaError<K>
pub type Node<K: Key + Copy + Owned, C: Owned> = trees.Node<K, C>
pub type Mismatch<K: Key + Copy + Owned> = schemas.Mismatch<K>
pub type NoSuchPosition = schemas.NoSuchPosition
pub type Insertion<K: Key + Copy + Owned, C: Owned> = schemas.Insertion<K, C>
pub type CaretInsertion<K: Key + Copy + Owned, C: Owned> = schemas.CaretInsertion<K, C>
pub type Split = schemas.Split
pub type Removal<K: Key + Copy + Owned, C: Owned> = schemas.Removal<K, C>
pub type Refusal<K: Key + Copy + Owned> = schemas.Refusal<K>
pub type Obstacle<K: Key + Copy + Owned> = schemas.Obstacle<K>
pub type WorkLimit = budgets.WorkLimit

// The limit that `insert` and `paste_at_caret` have if their caller names none.
pub const default_work_limit: WorkLimit = budgets.default_work_limit
