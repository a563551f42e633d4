// Two schemas for a small editor.

import allowed { Definition, Rule, Schema }
import ./notation { define, one }

pub fn schema() -> Schema<Text> {
  block = Rule<Text>.one_of(["paragraph", "list", "quote", "figure", "table", "terms"])
  inline = Rule<Text>.one_of(["text", "link"]).zero_or_more()
  Schema<Text>.new([
    define("doc", block.one_or_more().then(one("section").zero_or_more())),
    define("paragraph", inline),
    define("section", one("heading").then(Rule<Text>.one_of(["paragraph", "list"]).zero_or_more())),
    define("heading", one("text").zero_or_more()),
    define("list", one("item").one_or_more()),
    define("item", one("paragraph").then(block.zero_or_more())),
    define("quote", block.one_or_more()),
    define("figure", one("image").then(one("caption"))),
    define("caption", inline),
    define("table", one("row").one_or_more()),
    define("row", one("cell").repeat(2, 3)),
    define("cell", block.one_or_more()),
    define("terms", one("term").then(one("meaning")).one_or_more()),
    define("term", inline),
    define("meaning", inline),
    Definition { kind: "link", children: one("text").one_or_more(), needs_content: true },
    Definition { kind: "image", needs_content: true },
    Definition { kind: "text", needs_content: true },
  ])
}

// A schema in which a list holds up to 300 items, and a table up to 1,000 rows.
pub fn capped_schema() -> Schema<Text> {
  block = Rule<Text>.one_of(["paragraph", "list", "quote", "table"])
  Schema<Text>.new([
    define("doc", block.one_or_more()),
    define("paragraph", one("text").zero_or_more()),
    define("list", one("item").repeat(1, 300)),
    define("item", one("paragraph").then(block.zero_or_more())),
    define("quote", block.one_or_more()),
    define("table", one("row").repeat(1, 1000)),
    define("row", one("cell").repeat(1, 8)),
    define("cell", block.one_or_more()),
    Definition { kind: "text", needs_content: true },
  ])
}
