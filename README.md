# abbrev
People who type commands all day learn to write `sh int` for `show interfaces`, and a new command can spoil the habit. This Stet package is for programs that read such commands. You give it your commands as a tree of words, which is called a vocabulary. It then expands what your users type, suggests short forms, and tells you which abbreviations your next version would break.

## Getting started
Add it to your project with `stet add PATH/TO/THIS/FOLDER you/abbrev`. Save this program as main.stet, and run it with `stet run main.stet`. It expands a few phrases, finds the ones that a new command would break, and adds the preference that keeps them working.

```stet
import you/abbrev { Vocabulary, Word }

fn commands(shown: [Str]) -> List<Word> {
  [
    Word { name: "show", children: shown.map(name => Word { name }) },
    Word { name: "set", children: [Word { name: "terminal" }] },
    Word { name: "reload", is_dangerous: true },
  ]
}

fn main() {
  current = Vocabulary(commands(["interfaces", "users"]))
  match current.expand("sh int") {
    :command(command) => Console.print("running {command}")  // running show interfaces
    other => Console.print("that's {other}")
  }

  Console.print("{current.expand("s")}")  // ambiguous (show, set)
  Console.print("{current.expand("rel")}")  // too short at word 1 (reload)
  if current.shorten("set terminal") is some(short) { Console.print(short) }  // s t

  words = commands(["interfaces", "users", "internals"])
  breaks = abbrev.compare(current, Vocabulary(words))

  // s[how] i[nter]: was show interfaces, now ambiguous (show interfaces, show internals)
  for found in breaks { Console.print("{found}") }

  mended = Vocabulary(words, breaks.filter_map(found => found.preference))
  Console.print("{mended.expand("sh int")}")  // show interfaces
}
```

A word named in angle brackets is a slot, which takes one typed word as its value. Call `invocation` to get a command along with its values.

```stet
import you/abbrev { Vocabulary, Word }

fn main() {
  count = Word { name: "count", children: [Word { name: "<n>" }] }
  host = Word { name: "<host>", stands_alone: true, children: [count] }
  vocabulary = Vocabulary([Word { name: "ping", children: [host] }])

  if vocabulary.invocation("p 10.0.0.1 c 5") is some(found) {
    Console.print(found.command)  // ping <host> count <n>
    Console.print(found.line)  // ping 10.0.0.1 count 5

    // <host> is 10.0.0.1, and then <n> is 5
    for value in found.values { Console.print("{value.slot} is {value.text}") }
  }

  if vocabulary.shorten("ping <host> count <n>") is some(short) {
    Console.print(short)  // p <host> c <n>
  }
}
```

demo/main.stet is a longer program.

## What is proved
Stet has proved that these hold for every vocabulary and every phrase.

- **A vocabulary has just what you gave it.** It accepts valid words and preferences, and refuses all others. `commands` lists every command, and nothing else.
- **A full spelling wins.** A word that's spelled in full is never taken for another word beside it, or for the value of a slot beside it.
- **A dangerous word is never reached by abbreviation.** A command only runs if each of its dangerous words was typed as a whole name or a whole alias.
- **`expand` never guesses.** If a phrase could mean several things, only a full spelling or a preference for that phrase can choose one, and the strongest preference that tells them apart decides. If a doubt remains, you get just the candidates that are left. If all of those would abbreviate a dangerous word, the phrase is too short.
- **A command is found when it should be.** It runs if it's typed in full, with any values that its slots take. So long as its dangerous words are spelled out, it also runs if the phrase can mean nothing else, or if preferences choose it.
- **Capitals don't matter.** Phrases that differ only in the case of A to Z get the same answer from `expand`.
- **Values come back exactly as they were typed,** in order, with their slots' names and in their places in the full line. None of them spells or abbreviates a word beside its slot. `invocation` always gives the command that `expand` does.
- **Every command has a short form that expands back to it,** with any values that its slots take. Nothing else has a short form.
- **`compare` reports every phrase that stops meaning its command, and no other,** and says truly what each meant and now means. If two commands' phrases come to run the same one, at least one of them is reported. So is a phrase that now runs what was already another command, or that gives one slot's name the value of another.
- **Its advice is safe.** It suggests a preference just when the phrases can still stand for their command without abbreviating a dangerous word. If you add all of its suggestions after your own, they're accepted, they bring back their phrases, and no other answer changes.
- **No phrase makes `expand` crash or hang.**

## What is only tested
These are checked by examples, and most of them also by trying every phrase on hundreds of small random vocabularies.

- Building a vocabulary, and the calls other than `expand`, don't crash or hang.
- A short form is as short as it can be. So is a break's example, unless its pattern leaves out all of `1` to `9` and `a` to `z`.
- A command's full line runs it again, and a phrase that `compare` doesn't report gives the same values in the same order.
- No phrase is in two breaks, and their patterns are compact.
- Commands, candidates and breaks come in the right order.
- Marking a word as dangerous changes no answer, except to make it too short.
- Answers that run nothing have the right details, refusals name the right problem, messages are worded as shown, and JSON reads back.
- The work of each call grows in step with the vocabulary, for the shapes in test/growth.py. Nothing is proved about time or memory, so see [Speed](#speed).

## Reference
### Calls
| Call | Answer |
|-|-|
| `vocabulary.expand(phrase)` | `:command`, `:ambiguous` with the candidates, `:incomplete` with what may follow, `:reserved`, `:too_short` or `:unknown`. Only `:command` should be run. |
| `vocabulary.invocation(phrase)` | The command that `expand` gives, with its values and its line in full, or none if it gives no command. |
| `vocabulary.shorten(command)` | A phrase with the fewest characters that expands to the command, or none if it isn't a command in full. It keeps each slot's name, for you to replace with a value. |
| `vocabulary.commands()` | Every command in full. |
| `compare(earlier, later)` | A `Break` for each set of phrases that stops meaning its command. It has their pattern, an example, what they meant, what they mean now, and a preference that preserves them, if one can. |

### Words
| Field of a `Word` | Meaning |
|-|-|
| `name`, `aliases` | Its spellings. Each can be shortened, and answers always use the name. A name in angle brackets makes it a slot. |
| `children` | The words that may follow it. A word with none ends a command. |
| `stands_alone` | It ends a command even though it has children. |
| `min_length` | The fewest characters that an abbreviation may have. A full spelling always works. |
| `is_dangerous` | It has to be spelled out, as its name or an alias, so none of its spellings may be the start of another. A start of it still casts doubt on its neighbors. |
| `is_reserved` | It's matched, but neither it nor a word under it is a command. It holds abbreviations for a command that's planned or retired. |

`Vocabulary(words, preferences)` fails with an `InvalidWord` or an `InvalidPreference` that says what's wrong. Words and preferences can be kept as JSON. Read them with `json.decode_strict`, so that a misspelled `is_dangerous` isn't skipped.

A name or an alias can't be empty, or have a control character or one of `[]|*`. Nor can it have U+FEFF (a byte-order mark), U+200B, U+2060 or anything that Unicode calls white space, and then the message gives the code point. **Other invisible characters are accepted** as letters, such as U+200C, a soft hyphen or a mark of direction, so one of those can still hide in a word. Values aren't checked for any of these.

**Numbers are abbreviated as any word is.** With `vlan 100` and `vlan 2000`, `vlan 10` runs `vlan 100`. A minimum length stops that: give `100` a `min_length` of 3, and `vlan 10` is too short.

### Capitals
Case is ignored for the letters A to Z, and for no others. So `SH GIG` and `sh gig` both reach `show GigabitEthernet`, and `RELOAD` spells `reload` in full, but `É` and `é` stay distinct. There's no setting for this.

Answers write each word by its name, just as you gave it, and values come back as they were typed. A preference for `sh int` covers `SH INT`, and the reverse, and that goes for the values in its pattern too.

Two words with the same parent can't share a spelling, even in different cases, such as `-v` and `-V`.

### Values
A value is one typed word, of any characters. A slot may have children, stand alone or be reserved. It can't be a first word, be the second slot under its parent, be dangerous, or have an alias or a minimum length above 1. No other spelling may start with `<`.

**Some values can't be typed,** since there's no quoting:
- One that's empty, or has ASCII whitespace in it.
- One that spells or abbreviates a word beside the slot, even a dangerous or reserved word. With `drop <table>` and `drop all`, no table can be called `a`, `al` or `all`, whatever follows or is preferred. If `all` has a minimum length of 3, then `a` and `al` are values.

A word under another parent only competes while the earlier words leave a doubt. With `ping <host>` and `port reset`, `p r` is ambiguous and `p reset` is `port reset`, since a full spelling beats a slot. But `pi reset` pings the host `reset`. So the short form is `pi <host>`, which works with any value.

### Dangerous words
A start of a dangerous word casts the same doubt as a start of a plain one, but never reaches it. With a dangerous `reload` and a plain `release`, `rel` is ambiguous, `rele` is `release`, and `relo` is too short. To leave the shortest starts to `release`, give `reload` a minimum length.

Full spellings, later words and preferences settle that doubt as they do any other. If every meaning that's left abbreviates a dangerous word, the phrase is too short at the first such word, whatever follows.

### Preferences and patterns
A preference chooses among a phrase's candidates, after later words have ruled out all that they can. It never overrides a full spelling, a minimum length or a dangerous word.

| `Preference { typed, means }` | Covers |
|-|-|
| `"sh int"`, `"show interfaces"` | Just that phrase |
| `"sh[ow]\|d i[nt]"`, `"show interfaces"` | `sh`, `sho`, `show` or its alias's `d`, followed by `i`, `in` or `int` |
| `"s *"`, `"show"` | Every phrase whose first word is `s` |
| `"p gw\|db[12]"`, `"ping <host>"` | `p`, followed by the value `gw`, `db`, `db1` or `db12` |
| `"p <any>"`, `"ping <host>"` | `p`, followed by any value |
| `"p <not:r[eset]\|gw>"`, `"ping <host>"` | `p`, followed by any value but `r`, `re`, `res`, `rese`, `reset` and `gw` |
| `"p <is:a%7Cb%2A>\|gw"`, `"ping <host>"` | `p`, followed by the value `a\|b*` or `gw` |

`<any>` and `<not:…>` are only for a slot's place. A value that starts with `<`, or has one of `[]|*`, is written as `<is:…>` with its `percent_encode()` inside, and any other may be. That works inside `<not:…>` too. A preference may cover a value that a word captures, but it doesn't undo that.

Where preferences disagree, the one with more words wins, then the one with no star, and then the later one. So put those that `compare` suggests after your own.

### Comparing two versions
Look hardest at a break whose `now` is a `:command`, since that habit will run something else with no warning.

A command counts as the same one if its old names still lead to a command, even as aliases, so renaming one breaks nothing. But where the names of several earlier commands lead to one, only the command with exactly its names, apart from case, is still the same. The others are merged away, and every phrase that meant them is a break with no preference. So if `delete` becomes an alias of the existing `purge`, everything from `d` to `delete` is reported.

A slot leads to the later slot in its place, and renaming it breaks nothing, unless its new name is one that another slot of the same command had, apart from case. Then it's no longer the same command. So if `copy <from> <to>` becomes `copy <to> <from>`, every phrase that meant it is a break with no preference.

An ordinary word never leads to a slot, nor the reverse. Phrases with values break as others do, and one break may cover endlessly many of them, as `p <not:r[eset]>` does. Its example then has a value such as `1`.

### Speed
With 90,000 commands of three words, bench/main.stet measured 5 µs for `expand`, 0.1 ms for `shorten` and 1 s for `compare`, or 7 s with slots throughout. `expand` and `shorten` scan the words at each level, so 100,000 words side by side take 1 ms and 12 ms. `compare` skips what's the same in both versions, so the less that has changed, the quicker it is.

Some vocabularies cost much more:
- **Long commands.** The time and memory of `shorten` and `compare` can grow exponentially with the number of words in a command, so don't run them on a vocabulary from a stranger. With 23 similar commands of 22 words, they took 8 s and 33 s, and up to 3 GB. Comparing 78,000 commands of 7 words that all start alike took a minute and 3.5 GB.
- **A changed list that can be reached in thousands of ways.** That happens where slots compete with lists under commands that start alike. Take 250 each of `set NNN-option <value> <scope>`, `show <device> NNN-counter <count>` and `send <host> <port> NNN-event`. Removing an option took `compare` 4 s and 700 MB, and adding an event took 3 minutes.
- **Thousands of preferences for values.** If they cover the words of a short form, `shorten` can take 5 s and 1.5 GB. If those preferences or the words after them change, `compare` can take 12 s and 1.2 GB.
- **Long lists of candidates.** Each break has its own list, so the answer of `compare` can outgrow memory if many similar words become dangerous, or otherwise too short, at once. A new minimum length can do that. 1,500 such words can take 266 MB, and twice as many take four times as much.
- **Many similar words that each have both a slot and words of their own.** The work of `compare` grows with the square of their number, and 3,000 take 1 s.
- **Many starred preferences that cover the same phrase.** The work of `compare` grows with the square of their number too, and 2,000 take a second or two.
