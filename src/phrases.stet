// Finds phrases in text as whole words, ignoring case and spacing as a topic's name does.
import unicode
import ./script { TopicId, topic_key }
import ./visible

// A word, or one punctuation character with its escape. Keeping punctuation stops a phrase from
// matching across it.
data Token { key: Text, start: Size, end: Size }

fn is_word_char(char: Char) -> Bool { unicode.is_letter(char) or unicode.is_digit(char) }

fn is_accent(char: Char) -> Bool {
  unicode.category(char) is :nonspacing_mark | :spacing_mark | :enclosing_mark
}

// Whether `char` belongs to the token that starts with `first`, and which it touches.
fn continues(first: Char, char: Char) -> Bool {
  is_accent(char) or (is_word_char(first) and is_word_char(char))
}

fn tokenize(text: Str) -> List<Token> {
  var spans = List<(Size, Size)>()
  var first: Char? = none  // Of the last token, until a space ends it.
  for (at, char) in unicode.char_indices(text) {
    if visible.is_invisible(char) { continue }
    end = at + char.utf8_size()
    if char.is_space() {
      first = none
    } else if first is some(start) and continues(start, char) {
      spans[spans.size - 1].1 = end
    } else if first == '\\' and char is '#' | '>' {
      spans[spans.size - 1].1 = end
      first = char
    } else {
      spans.push((at, end))
      first = char
    }
  }

  spans.map(((start, end)) => Token { key: topic_key(text[start..end]), start, end })
}

// A trie whose edges are tokens. Its root is node 0.
pub type Phrases { nodes: List<Node> }
type Node { children: Map<Text, Size> = Map(), topic: TopicId? = none }

pub data Match { topic: TopicId, wording: Text }

pub fn Phrases.new() -> Phrases { Phrases { nodes: [Node {}] } }

// A phrase that's added twice keeps its first topic.
pub fn Phrases.add(edit self, phrase: Str, topic: TopicId) {
  var node: Size = 0
  for token in tokenize(phrase) {
    unused = @nodes.size
    node = @nodes[node].children.get_or_insert(token.key, unused)
    if node == unused { @nodes.push(Node {}) }
  }

  if @nodes[node].topic is none { @nodes[node].topic = topic }
}

// Matches don't overlap. The leftmost wins, and then the longest.
pub fn Phrases.find_all(self, text: Str) -> List<Match> {
  tokens = tokenize(text)
  var found = List<Match>(), at = 0
  while at < tokens.size {
    if @longest_prefix(tokens[at..]) is some((topic, count)) {
      found.push(Match { topic, wording: text[tokens[at].start..tokens[at + count - 1].end] })
      at += count
    } else {
      at += 1
    }
  }

  found
}

// Returns the topic of the longest phrase that `tokens` starts with, and its number of tokens.
fn Phrases.longest_prefix(self, tokens: [Token]) -> (TopicId, Int)? {
  var node: Size = 0
  var longest: (TopicId, Int)? = none
  for index, token in tokens {
    node = @nodes[node].children.get(token.key) else break
    if @nodes[node].topic is some(topic) { longest = (topic, index + 1) }
  }

  longest
}
