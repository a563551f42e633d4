// A short way to write schemas and trees whose kinds are texts.

import allowed { Definition, Node, Rule, Schema }
import scan

pub type Tree = Node<Text, Text>

pub fn one(kind: Str) -> Rule<Text> { Rule<Text>.one(kind) }

pub fn define(kind: Str, children: Rule<Text> = Rule<Text>.empty()) -> Definition<Text> {
  Definition { kind, children }
}

// A box with this rule, then the containers, and then the leaves a, b and c.
pub fn box_of(rule: Rule<Text>, containers: [Definition<Text>] = []) -> Schema<Text> {
  Schema<Text>.new([define("box", rule)] + containers + [define("a"), define("b"), define("c")])
}

const word = ascii_set("abcdefghijklmnopqrstuvwxyz0123456789")

// Reads nodes such as "paragraph(text:hello) image:cat", where a node's content follows a colon.
pub fn nodes(text: Str) -> List<Tree> {
  var input = scan.new(text)
  found = read_nodes(edit input)
  expect input.remaining() == 0
  found
}

pub fn tree(text: Str) -> Tree { nodes(text)[0] }

// Reads the same nodes this many times over.
pub fn many(count: Size, text: Str) -> List<Tree> { nodes("{text} ".repeat(count)) }

fn read_nodes(edit input: scan.Scanner) -> List<Tree> {
  var found = List<Tree>()
  loop {
    var node = Tree { kind: input.eat_word(word) }
    if node.kind.is_empty() { return found }
    if input.eat_token(":") { node.content = input.eat_word(word) }
    if input.eat_token("(") {
      node.children = read_nodes(edit input)
      expect input.eat_token(")")
    }

    found.push(node)
  }
}

pub fn show(node: Tree) -> Text {
  content = node.content.map(text => ":{text}") else ""
  children = if node.children.is_empty() { "" } else { "({node.children.map(show).join(" ")})" }
  "{node.kind}{content}{children}"
}

// Returns the tree after an insertion.
pub fn paste(into: Schema<Text>, text: Str, position: [Int], pasted: Str) -> Text {
  show(into.insert(tree(text), position, nodes(pasted)).tree)
}
