// A router's commands, and what the next version would do to its users' habits.

import abbrev { Vocabulary, Word }

fn router(shown: [Str]) -> List<Word> {
  [
    Word { name: "show", aliases: ["display"], children: shown.map(name => Word { name }) },
    Word { name: "set", children: [Word { name: "terminal" }] },
    Word { name: "configure", min_length: 4 },
    Word { name: "reload", is_dangerous: true },
  ]
}

fn main() {
  current = Vocabulary(router(["interfaces", "ipv6"]))
  Console.print("Phrases:")
  for phrase in ["sh int", "s t", "s i", "disp", "con", "rel", "reload"] {
    Console.print("  {phrase} -> {current.expand(phrase)}")
  }

  Console.print("Short forms:")
  for command in current.commands() {
    if current.shorten(command) is some(short) { Console.print("  {command} <- {short}") }
  }

  next_words = router(["interfaces", "ipv6", "internals", "ip"])
  breaks = abbrev.compare(current, Vocabulary(next_words))
  Console.print("The next version breaks:")
  for found in breaks { Console.print("  {found}") }

  mended = Vocabulary(next_words, breaks.filter_map(found => found.preference))
  Console.print("With the suggested preferences, it still breaks:")
  for found in abbrev.compare(current, mended) { Console.print("  {found}") }
}
