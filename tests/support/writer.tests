// A word processor's schema and documents, for pastes at a caret.

import allowed { Definition, Rule, Schema }
import ./notation { Tree, define, one, tree }

pub fn schema(most_rows: Int = 100, paragraph_gives_way: Bool = false) -> Schema<Text> {
  block = Rule<Text>.one_of(["paragraph", "list", "table", "figure"])
  inline = Rule<Text>.one_of(["link", "text"]).zero_or_more()
  Schema<Text>.new([
    define("doc", one("section").one_or_more()),
    define("section", one("heading").then(block.one_or_more())),
    define("heading", inline),
    Definition { kind: "paragraph", children: inline, gives_way: paragraph_gives_way },
    define("list", one("item").one_or_more()),
    define("item", one("paragraph").then(block.zero_or_more())),
    define("table", one("row").repeat(1, most_rows)),
    Definition { kind: "row", children: one("cell").one_or_more(), never_split: true },
    Definition { kind: "cell", children: block.one_or_more(), never_split: true },
    define("figure", one("image")),
    Definition { kind: "image", needs_content: true },
    Definition { kind: "link", children: one("text").one_or_more(), needs_content: true },
    Definition { kind: "text", needs_content: true },
  ])
}

// A document with one section, which has these blocks.
pub fn with_blocks(blocks: Str) -> Tree { tree("doc(section(heading(text:h) {blocks}))") }

pub fn page() -> Tree {
  with_blocks("paragraph(text:a text:b) list(item(paragraph(text:c text:d)))")
}

pub fn one_cell() -> Tree { with_blocks("table(row(cell(paragraph(text:a text:b))))") }
pub fn one_link() -> Tree { with_blocks("paragraph(link:l(text:a text:b))") }
