// Lets tests write trees as text, such as "r(a b(c d))". In a view, "a/b" is a label of two values.
import scan
import ./treeview { Policy, Role, Translation, Tree, View, ViewEdit }

const word_bytes = ascii_set_where(c => c > ' ' and c != '(' and c != ')')

pub fn parse(text: Str) -> Tree<Text> {
  var input = scan.new(text)
  root = parse_node(edit input)
  input.expect_end() catch e { panic("{e}") }
  root
}

fn parse_node(edit input: scan.Scanner) -> Tree<Text> {
  var node = Tree<Text> { value: input.eat_word(word_bytes) }
  if node.value.is_empty() { panic("a node needs a value") }
  if input.eat_token("(") {
    while not input.eat_token(")") { node.children.push(parse_node(edit input)) }
  }

  node
}

pub fn show(node: Tree<Text>) -> Text {
  if node.children.is_empty() { return node.value }
  "{node.value}({node.children.map(show).join(" ")})"
}

pub fn show_view(node: View<Text>) -> Text {
  label = node.value.join("/")
  if node.children.is_empty() { return label }
  "{label}({node.children.map(show_view).join(" ")})"
}

// A value's first character gives its role: #hidden, ~dissolved or +merged.
pub fn by_prefix(node: Tree<Text>) -> Role {
  match node.value[0] {
    '#' => :hidden
    '~' => :dissolved
    '+' => :merged
    else => :shown
  }
}

pub fn parse_view(text: Str) -> View<Text> { split_labels(parse(text)) }

fn split_labels(node: Tree<Text>) -> View<Text> {
  Tree {
    value: node.value.split('/').map(part => Text(part)),
    children: node.children.map(split_labels),
  }
}

// Translates edits of a source that has its roles by prefix.
pub fn translated(
  source: Str,
  edits: [ViewEdit<Text>],
  policy: Policy = Policy {},
) -> Translation<Text> {
  treeview.translate(parse(source), by_prefix, edits, policy)
}
