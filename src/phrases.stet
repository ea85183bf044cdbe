// Finds phrases in text as whole words, and decides which topic each belongs to. It ignores case
// and spacing as a topic's name does, and also whether there's a space beside punctuation.
import unicode
import ./escapes
import ./names { key_of }
import ./script { Script, TopicId }
import ./visible

// A word, or one punctuation character with its escape. Keeping punctuation stops a phrase from
// matching across it.
data Token { key: Text, start: Size, end: Size }

fn is_word_char(char: Char) -> Bool { unicode.is_letter(char) or unicode.is_digit(char) }

fn is_accent(char: Char) -> Bool {
  unicode.category(char) is :nonspacing_mark | :spacing_mark | :enclosing_mark
}

// Whether `char` belongs to the token that starts with `first`, and which it touches.
fn continues(first: Char, char: Char) -> Bool {
  is_accent(char) or (is_word_char(first) and is_word_char(char))
}

fn tokenize(text: Str) -> List<Token> {
  var spans = List<(Size, Size)>()
  var first: Char? = none  // Of the last token, until a space ends it.
  for (at, char) in unicode.char_indices(text) {
    if visible.is_invisible(char) { continue }
    end = at + char.utf8_size()
    if char.is_space() {
      first = none
    } else if first is some(start) and continues(start, char) {
      spans[spans.size - 1].1 = end
    } else if first == '\\' and escapes.is_sign(char) {
      spans[spans.size - 1].1 = end
      first = char
    } else {
      spans.push((at, end))
      first = char
    }
  }

  spans.map(((start, end)) => Token { key: key_of(text[start..end]), start, end })
}

// A trie whose edges are tokens. Its root is node 0.
pub type Phrases { script: read Script, nodes: List<Node> }

type Node {
  children: Map<Text, Size> = Map(),
  named: List<TopicId> = [],  // Names such as `Sr.Pérez` and `Sr. Pérez` have the same tokens.
  wording: TopicId? = none,
}

pub data Match { topic: TopicId, wording: Text }

// A phrase that leads to this node, and whose last token is just before `end`.
data Hit { node: Size, end: Int }

// Starts with the names of the script's topics.
pub fn Phrases.new(script: Script) -> Phrases {
  var all = Phrases { script, nodes: [Node {}] }
  for id, topic in script.topics {
    node = all.node_for(topic.name)
    all.nodes[node].named.push(id)
  }

  all
}

// A wording that's added twice keeps its first topic.
pub fn Phrases.add_wording(edit self, wording: Str, topic: TopicId) {
  node = @node_for(wording)
  if @nodes[node].wording is none { @nodes[node].wording = topic }
}

fn Phrases.node_for(edit self, phrase: Str) -> Size {
  var node: Size = 0
  for token in tokenize(phrase) {
    unused = @nodes.size
    node = @nodes[node].children.get_or_insert(token.key, unused)
    if node == unused { @nodes.push(Node {}) }
  }

  node
}

// A name matches unless it's inside a longer name, and a wording unless it's inside any longer
// phrase. Matches may overlap. The leftmost comes first, and then the longest.
pub fn Phrases.find_all(self, text: Str) -> List<Match> {
  tokens = tokenize(text)
  var found = List<Match>(), names_end = 0, phrases_end = 0
  for at, token in tokens {
    (name, wording) = @longest_from(tokens, at)
    name_end = name?.end else 0
    if wording is some(hit) and hit.end > max(phrases_end, name_end) {
      found.push(@match_at(hit.node, text[token.start..tokens[hit.end - 1].end]))
      phrases_end = hit.end
    }

    if name is some(hit) and hit.end > names_end {
      found.push(@match_at(hit.node, text[token.start..tokens[hit.end - 1].end]))
      names_end = hit.end
      phrases_end = max(phrases_end, hit.end)
    }
  }

  found
}

// The text belongs to the topic whose name it's spelled as, or else to the first name that it fits,
// or else to the first such wording.
fn Phrases.match_at(self, node: Size, text: Str) -> Match {
  topic = match @nodes[node].named {
    [] => @nodes[node].wording else panic("a hit is of a name or a wording")
    [only] => only  // Looking up each match's spelling would slow a large script down.
    [first, ..] => @script.find_topic(text) else first
  }

  Match { topic, wording: text }
}

// Returns the longest name and the longest wording that start at this token.
fn Phrases.longest_from(self, tokens: [Token], start: Int) -> (Hit?, Hit?) {
  var node: Size = 0
  var name: Hit? = none, wording: Hit? = none
  for at in start..tokens.size {
    node = @nodes[node].children.get(tokens[at].key) else break
    if not @nodes[node].named.is_empty() { name = Hit { node, end: at + 1 } }
    if @nodes[node].wording is not none { wording = Hit { node, end: at + 1 } }
  }

  (name, wording)
}
