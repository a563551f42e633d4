// A small editor's schema, and a short way to write its trees.

import allowed { Definition, Node, Rule, Schema }
import scan

pub type Tree = Node<Text, Text>

pub fn one(kind: Str) -> Rule<Text> { Rule<Text>.one(kind) }

pub fn define(kind: Str, children: Rule<Text> = Rule<Text>.empty()) -> Definition<Text> {
  Definition { kind, children }
}

pub fn schema() -> Schema<Text> {
  block = Rule<Text>.one_of(["paragraph", "list", "quote", "figure", "table", "terms"])
  inline = Rule<Text>.one_of(["text", "link"]).zero_or_more()
  Schema<Text>.new([
    define("doc", block.one_or_more().then(one("section").zero_or_more())),
    define("paragraph", inline),
    define("section", one("heading").then(Rule<Text>.one_of(["paragraph", "list"]).zero_or_more())),
    define("heading", one("text").zero_or_more()),
    define("list", one("item").one_or_more()),
    define("item", one("paragraph").then(block.zero_or_more())),
    define("quote", block.one_or_more()),
    define("figure", one("image").then(one("caption"))),
    define("caption", inline),
    define("table", one("row").one_or_more()),
    define("row", one("cell").repeat(2, 3)),
    define("cell", block.one_or_more()),
    define("terms", one("term").then(one("meaning")).one_or_more()),
    define("term", inline),
    define("meaning", inline),
    Definition { kind: "link", children: one("text").one_or_more(), needs_content: true },
    Definition { kind: "image", needs_content: true },
    Definition { kind: "text", needs_content: true },
  ])
}

const word = ascii_set("abcdefghijklmnopqrstuvwxyz0123456789")

// Reads nodes such as "paragraph(text:hello) image:cat", where a node's content follows a colon.
pub fn nodes(text: Str) -> List<Tree> {
  var input = scan.new(text)
  found = read_nodes(edit input)
  expect input.remaining() == 0
  found
}

pub fn tree(text: Str) -> Tree { nodes(text)[0] }

fn read_nodes(edit input: scan.Scanner) -> List<Tree> {
  var found = List<Tree>()
  loop {
    var node = Tree { kind: input.eat_word(word) }
    if node.kind.is_empty() { return found }
    if input.eat_token(":") { node.content = input.eat_word(word) }
    if input.eat_token("(") {
      node.children = read_nodes(edit input)
      expect input.eat_token(")")
    }

    found.push(node)
  }
}

pub fn show(node: Tree) -> Text {
  content = node.content.map(text => ":{text}") else ""
  children = if node.children.is_empty() { "" } else { "({node.children.map(show).join(" ")})" }
  "{node.kind}{content}{children}"
}

// Returns the tree after an insertion.
pub fn paste(into: Schema<Text>, text: Str, position: [Int], pasted: Str) -> Text {
  show(into.insert(tree(text), position, nodes(pasted)).tree)
}
