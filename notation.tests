// Lets tests write trees as text, such as "r(a b(c d))". In a view, "a/b" is a label of two values.
import scan
import ./tree { Tree }

const word_bytes = ascii_set_where(c => c > ' ' and c != '(' and c != ')')

pub fn parse(text: Str) -> Tree<Text> {
  var input = scan.new(text)
  root = parse_node(edit input)
  input.expect_end() catch e { panic("{e}") }
  root
}

fn parse_node(edit input: scan.Scanner) -> Tree<Text> {
  var node = Tree<Text> { value: input.eat_word(word_bytes) }
  if node.value.is_empty() { panic("a node needs a value") }
  if input.eat_token("(") {
    while not input.eat_token(")") { node.children.push(parse_node(edit input)) }
  }

  node
}

pub fn show(node: Tree<Text>) -> Text {
  if node.children.is_empty() { return node.value }
  "{node.value}({node.children.map(show).join(" ")})"
}
