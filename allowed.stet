// Checks a tree's ordered children against content rules, says what may be inserted at any
// position, and finds the wrappers or fillers that make an insertion legal.

pub module

import ./core/rules

pub type Rule<K: Key + Copy + Owned> = rules.Rule<K>
