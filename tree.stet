// The words of a vocabulary, and the rule for which of them a typed word can stand for.

// One word of a command, along with the words that may follow it.
pub data Word {
  name: Text,
  // A word with no children ends a command. Set this if a word with children can end one too.
  stands_alone: Bool = false,
  children: List<Word> = [],
}

// What a phrase is if it ends at some word.
pub type Role = command | group

// A word's position in its tree. A word comes after its parent.
pub type Id = Size

// The root stands for the empty phrase, and the first words of commands are its children.
pub const root: Id = 0

pub data Node {
  // The names of the words that lead here, such as "show interfaces".
  phrase: Text,
  name: Text,
  role: Role,
  parent: Id,
  children: List<Id> = [],
}

pub type Tree { pub readonly nodes: List<Node>, by_spelling: Map<(Id, Text), Id> }

pub type WordProblem = bad_spelling(Text) | spelling_in_use(Text)

// Says which word was refused, by the names that lead to it.
pub data InvalidWord { phrase: Text, problem: WordProblem }

InvalidWord is Shown {
  fn text(self) -> Text {
    reason = match @problem {
      :bad_spelling(spelling) => "\"{spelling}\" isn't a single word"
      :spelling_in_use(spelling) => "\"{spelling}\" is already in use there"
    }

    "can't add \"{@phrase}\": {reason}"
  }
}

pub fn Tree.new(words: [Word]) -> Tree {
  top = Node { phrase: "", name: "", role: :group, parent: root }
  var tree = Tree { nodes: [top], by_spelling: Map() }
  tree.add_all(root, words)
  tree
}

fn Tree.add_all(edit self, parent: Id, words: [Word]) {
  for word in words { @add_all(@add(parent, word), word.children) }
}

// Adds a word without its children.
fn Tree.add(edit self, parent: Id, word: Word) -> Id {
  phrase = if parent == root { word.name } else { "{@nodes[parent].phrase} {word.name}" }
  if not is_spelling(word.name) {
    fail InvalidWord { phrase, problem: :bad_spelling(word.name) }
  }

  if @by_spelling.has((parent, word.name)) {
    fail InvalidWord { phrase, problem: :spelling_in_use(word.name) }
  }

  id = @nodes.size
  role: Role = if word.stands_alone or word.children.is_empty() { :command } else { :group }
  @nodes.push(Node { phrase, name: word.name, role, parent })
  @nodes[parent].children.push(id)
  @by_spelling[(parent, word.name)] = id
  id
}

// Nobody could type a word that's empty or has a space or a control character in it.
fn is_spelling(text: Str) -> Bool {
  not (text.is_empty() or text.has(' ') or text.has_controls())
}

// Returns the words that may follow any of these.
pub fn Tree.next_words(self, ids: [Id]) -> List<Id> { ids.flat_map(id => @nodes[id].children) }

// Returns the options that a typed word can stand for. If it spells any of them in full, it stands
// for no others.
pub fn Tree.matches(self, options: [Id], typed: Str) -> List<Id> {
  spelled = options.filter(id => @nodes[id].name == typed)
  if not spelled.is_empty() { return spelled }
  options.filter(id => @nodes[id].name.starts_with(typed))
}

pub fn Tree.phrases(self, ids: [Id]) -> List<Text> { ids.map(id => @nodes[id].phrase) }
