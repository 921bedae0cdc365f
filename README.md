# abbrev
A Stet package that expands shortened commands, such as `sh int` for `show interfaces`, and reports which abbreviations a new version of your commands would break.

Add it with `stet add PATH/TO/THIS/FOLDER you/abbrev`, and then:

```stet
import you/abbrev { Vocabulary, Word }

fn commands(shown: [Str]) -> List<Word> {
  [
    Word { name: "show", children: shown.map(name => Word { name }) },
    Word { name: "set", children: [Word { name: "terminal" }] },
    Word { name: "reload", is_dangerous: true },
  ]
}

fn main() {
  current = Vocabulary(commands(["interfaces", "users"]))
  match current.expand("sh int") {
    :command(command) => Console.print("running {command}")  // running show interfaces
    other => Console.print("that's {other}")
  }

  Console.print("{current.expand("s")}")  // ambiguous (show, set)
  Console.print("{current.expand("rel")}")  // too short at word 1 (reload)
  if current.shorten("set terminal") is some(short) { Console.print(short) }  // s t

  words = commands(["interfaces", "users", "internals"])
  breaks = abbrev.compare(current, Vocabulary(words))

  // s[how] i[nter]: was show interfaces, now ambiguous (show interfaces, show internals)
  for found in breaks { Console.print("{found}") }

  mended = Vocabulary(words, breaks.filter_map(found => found.preference))
  Console.print("{mended.expand("sh int")}")  // show interfaces
}
```

demo/main.stet is a longer program.

## Words
| Field of a `Word` | Meaning |
|-|-|
| `name`, `aliases` | Its spellings. Each can be shortened, and answers always use the name. A name in angle brackets makes it a slot. |
| `children` | The words that may follow it. A word with none ends a command. |
| `stands_alone` | It ends a command even though it has children. |
| `min_length` | The fewest characters that an abbreviation may have. A full spelling always works. |
| `is_dangerous` | It has to be spelled out, so none of its spellings may be the start of another. A start of it still casts doubt on its neighbors. |
| `is_reserved` | It's matched, but neither it nor a word under it is a command. It holds abbreviations for a command that's planned or retired. |

`Vocabulary(words, preferences)` fails with an `InvalidWord` or an `InvalidPreference` that says what's wrong. Words and preferences can be kept as JSON. Read them with `json.decode_strict`, so that a misspelled `is_dangerous` isn't skipped.

A name or an alias can't be empty, or have a control character or one of `[]|*`. Nor can it have U+FEFF (a byte-order mark), U+200B, U+2060 or anything that Unicode calls white space, and then the message gives the code point. **Other invisible characters are accepted** as letters, such as U+200C, a soft hyphen or a mark of direction, so one of those can still hide in a word. Values aren't checked for any of these.

**Numbers are abbreviated as any word is.** With `vlan 100` and `vlan 2000`, `vlan 10` runs `vlan 100`. A minimum length stops that: give `100` a `min_length` of 3, and `vlan 10` is too short.

## Capitals
Case is ignored for the letters A to Z, and for no others. So `SH GIG` and `sh gig` both reach `show GigabitEthernet`, and `RELOAD` spells `reload` in full, but `É` and `é` stay distinct. There's no setting for this.

Answers write each word by its name, just as you gave it, and values come back as they were typed. A preference for `sh int` covers `SH INT`, and the reverse, and that goes for the values in its pattern too.

Two words with the same parent can't have spellings that differ only in case, such as `-v` and `-V`.

## Values
A word named in angle brackets is a slot. It takes one typed word, of any characters, as its value.

```stet
count = Word { name: "count", children: [Word { name: "<n>" }] }
host = Word { name: "<host>", stands_alone: true, children: [count] }
vocabulary = Vocabulary([Word { name: "ping", children: [host] }])

if vocabulary.invocation("p 10.0.0.1 c 5") is some(found) {
  Console.print(found.command)  // ping <host> count <n>
  Console.print(found.line)  // ping 10.0.0.1 count 5

  // <host> is 10.0.0.1, and then <n> is 5
  for value in found.values { Console.print("{value.slot} is {value.text}") }
}

if vocabulary.shorten("ping <host> count <n>") is some(short) {
  Console.print(short)  // p <host> c <n>
}
```

A slot may have children, stand alone or be reserved. It can't be a first word, be the second slot under its parent, be dangerous, or have an alias or a minimum length above 1. No other spelling may start with `<`.

**Some values can't be typed,** since there's no quoting:
- One that's empty, or has ASCII whitespace in it.
- One that spells or abbreviates a word beside the slot, even a dangerous or reserved word. With `drop <table>` and `drop all`, no table can be called `a`, `al` or `all`, whatever follows or is preferred. If `all` has a minimum length of 3, then `a` and `al` are values.

A word under another parent only competes while the earlier words leave a doubt. With `ping <host>` and `port reset`, `p r` is ambiguous and `p reset` is `port reset`, since a full spelling beats a slot. But `pi reset` pings the host `reset`. So the short form is `pi <host>`, which works with any value.

## Dangerous words
A start of a dangerous word casts the same doubt as a start of a plain one, but never reaches it. With a dangerous `reload` and a plain `release`, `rel` is ambiguous, `rele` is `release`, and `relo` is too short. To leave the shortest starts to `release`, give `reload` a minimum length.

Full spellings, later words and preferences settle that doubt as they do any other. If every reading that's left abbreviates a dangerous word, the phrase is too short at the first such word, whatever follows.

## Calls
| Call | Answer |
|-|-|
| `vocabulary.expand(phrase)` | `:command`, `:ambiguous` with the candidates, `:incomplete` with what may follow, `:reserved`, `:too_short` or `:unknown`. Only `:command` should be run. |
| `vocabulary.invocation(phrase)` | The command that `expand` gives, with its values and its line in full, or none if it gives no command. |
| `vocabulary.shorten(command)` | A phrase with the fewest characters that expands to the command, or none if it isn't a command in full. It keeps each slot's name, for you to replace with a value. |
| `vocabulary.commands()` | Every command in full. |
| `compare(earlier, later)` | A `Break` for each set of phrases that stops meaning its command. It has their pattern, an example, what they meant, what they mean now, and a preference that preserves them, if one can. |

Look hardest at a break whose `now` is a `:command`, since that habit will run something else with no warning.

A command counts as the same one if its old names still lead to a command, even as aliases, so renaming one breaks nothing. But where the names of several earlier commands lead to one, only the command with exactly its names, apart from case, is still the same. The others are merged away, and every phrase that meant them is a break with no preference. So if `delete` becomes an alias of the existing `purge`, everything from `d` to `delete` is reported.

A slot leads to the later slot in its place, and renaming it breaks nothing, unless its new name is one that another slot of the same command had, apart from case. Then it's no longer the same command. So if `copy <from> <to>` becomes `copy <to> <from>`, every phrase that meant it is a break with no preference.

An ordinary word never leads to a slot, nor the reverse. Phrases with values break as others do, and one break may cover endlessly many of them, as `p <not:r[eset]>` does. Its example then has a value such as `1`.

## Preferences and patterns
A preference chooses among a phrase's candidates, after later words have ruled out all that they can. It never overrides a full spelling, a minimum length or a dangerous word.

| `Preference { typed, means }` | Covers |
|-|-|
| `"sh int"`, `"show interfaces"` | Just that phrase |
| `"sh[ow]\|d i[nt]"`, `"show interfaces"` | `sh`, `sho`, `show` or its alias's `d`, followed by `i`, `in` or `int` |
| `"s *"`, `"show"` | Every phrase whose first word is `s` |
| `"p gw\|db[12]"`, `"ping <host>"` | `p`, followed by the value `gw`, `db`, `db1` or `db12` |
| `"p <any>"`, `"ping <host>"` | `p`, followed by any value |
| `"p <not:r[eset]\|gw>"`, `"ping <host>"` | `p`, followed by any value but `r`, `re`, `res`, `rese`, `reset` and `gw` |
| `"p <is:a%7Cb%2A>\|gw"`, `"ping <host>"` | `p`, followed by the value `a\|b*` or `gw` |

`<any>` and `<not:…>` are only for a slot's place. A value that starts with `<`, or has one of `[]|*`, is written as `<is:…>` with its `percent_encode()` inside, and any other may be. That works inside `<not:…>` too. A preference may cover a value that a word captures, but it doesn't undo that.

Where preferences disagree, the one with more words wins, then the one with no star, and then the later one. So put those that `compare` suggests after your own.

## What's proved
These hold for any words, slots, preferences and phrase. The claims are on the five calls and on `Vocabulary.new`, and rules/ defines their terms. Wherever they match a word against a spelling or a pattern, A to Z count as a to z.

Below, an *abbreviation* is a start of a word that meets its minimum length. A phrase *could mean* any run of words that it spells or abbreviates, word for word, with values that any slots among them take. Its *readings* are those that no full spelling rules out.

**Building**
- A vocabulary has exactly your words, with their aliases, minimum lengths and marks, and exactly your preferences. Valid ones are accepted, and no others.
- `commands` lists every command, and nothing else.

**Expanding**
- Two phrases that differ only in the case of A to Z get the same answer from `expand` (`case_is_ignored`, in rules/abbrev.stet). It writes words by their names, as you gave them.
- In an expanded command, a word that was spelled in full is never taken for another word beside it, or for the value of a slot beside it.
- Each dangerous word of an expanded command was typed as its whole name or a whole alias, and never as just the start of one. Each other word, apart from slots, was spelled or abbreviated.
- If a phrase runs a command, and could mean anything else, dangerous or not, then a full spelling or a preference chose that command.
- A command is found if it's typed in full, with any values that its slots take. So long as its dangerous words are spelled out, it's also found if it's the only reading, or if preferences put it ahead of the others.
- It never guesses. Only a preference that covers the phrase can choose between two readings, and the strongest one that tells them apart decides. If every reading that's left abbreviates a dangerous word, the phrase is too short. Otherwise, if several are left, it's ambiguous, and lists just those.
- No phrase makes `expand` panic or run forever.

**Values**
- `invocation` has an answer just when `expand` gives a command, and it's for that command.
- Its values are the words that were typed for the slots, exactly and in order, each with its slot's name. None of them spells or abbreviates a word beside its slot.
- The words of its line are the command's names, with those values in place.

**Shortening**
- Every command has a short form, and that expands back to it. Nothing else has one.
- A short form has each slot's name in its place. It still expands back if those are replaced by any values that the slots take.

**Comparing**
- Each phrase that fits a break's pattern, including its example, meant `was` and now means `now`, which isn't the same command. Every phrase that has stopped meaning its command fits some break.
- "The same command" is as under Calls. A phrase that isn't reported never gives a slot's name another slot's value. If the phrase gave a value to that name before, apart from case, then each value that the name gets now is one that it got then (`no_swap_is_silent`, in rules/abbrev.stet).
- If phrases for two different commands now run the same one, at least one of them is reported. So is any phrase that now runs what was already a different command (`no_merge_is_silent`, in rules/abbrev.stet).
- A break has a preference just when its phrases can still stand for their command, without abbreviating a dangerous word. A command that's merged away, or whose slot takes another's name, has none. The later vocabulary accepts every preference that's suggested.
- If you add all of those preferences after the later vocabulary's own, the phrases that they're for get their commands back, and no other answer of the later vocabulary changes (`advice_is_safe`, in rules/abbrev.stet). So a break with no preference stays broken.

**Where the proofs stop.** Only `expand` is proved never to panic or hang. For the other calls, and for building, that's only tested. No proof covers time or memory. No call tests its own answer at run time.

**Only tested,** by examples, and most of it by trying every phrase on hundreds of small random vocabularies:
- That a short form, or a break's example, is the shortest. An example may be longer than it need be where a pattern leaves out all of `1` to `9` and `a` to `z`.
- That a command's line in full runs it again, and that a phrase which isn't reported gives the same values in the same order.
- That no phrase is in two breaks, and that patterns are compact.
- The order of commands, candidates and breaks.
- That marking a word as dangerous changes no answer, except to make it too short.
- What `:incomplete`, `:reserved`, `:too_short` and `:unknown` say, which problem a refusal names, the wording of messages, and JSON.
- That the work of each call grows in step with a wide vocabulary and its preferences, for the shapes in test/growth.py. That doesn't hold for every shape, as Speed says.

## Speed
With 90,000 commands of three words, bench/main.stet measured 5 µs for `expand`, 0.1 ms for `shorten` and 1 s for `compare`. The first two scan the words at each level, so 100,000 words side by side take 1 ms and 12 ms.

`compare` skips whatever follows a phrase if its words and preferences are the same in both vocabularies. So the less that has changed, the quicker it is. tests/large.stet has these, and all of one's calls together take under a second and 200 MB:

| Vocabulary | Compared with itself, and |
|-|-|
| `install` with 60,000 packages, and `inspect <name>` with 1,000 fields | with one more field |
| `set NNN-option <value> <scope>`, `show <device> NNN-counter <count>` and `send <host> <port> NNN-event`, 250 of each | with one more command, `stop` |
| `set <host>` with 3,000 options, and 10,000 preferences like `s host0000` for `show <host>` | with one preference or option fewer |
| `copy <from> <to>` and `compare <from> <to>`, with 2,000 preferences each like `c src0000 <any>` and `c <any> dst0000` | without one for `<from>`, and shortened |

**Other calls on such vocabularies can cost much more.** Where something has changed, `compare` tries each word there once for each different way of getting there. Words that end their command all count as one way, and so do values whose preferences go on alike. Other ways multiply, as the values of a short form do:

| Vocabulary above | Call | Cost |
|-|-|-|
| The second | `compare`, with one option or counter fewer | 4 s and 700 MB |
| The second | `compare`, with one more event | 3 min and 340 MB |
| The third, with a star on each preference | `shorten` | 5 s and 1.5 GB |
| The third | `compare`, with no options, so that there are 3,000 breaks | 12 s and 1.2 GB |
| The fourth | `compare`, without one preference for `<to>` | 6 s |
| The fourth, with `c[opy]` in its preferences, so that they cover the short form | `shorten` | 4 s and 1.2 GB |

`shorten` and `compare` try each way that doubts can combine, so their time and memory can also grow exponentially with the number of words in a command. Don't run them on a vocabulary from a stranger. These are the costs where `compare` can skip little:

| Vocabulary | `shorten` | `compare` |
|-|-|-|
| 110,000 commands like `show slot01 port01 queue01 input enable` | 0.1 s | 6 s and 330 MB |
| 78,000 commands of 7 words, with `interface`, `internal`, `input`, `ip` or `ipv6` in each place | 2 s | 1 min and 3.5 GB |
| A command of 22 words, and 22 more that each differ from it in one | 8 s | 33 s and 3 GB |
| About 90,000 commands of three words, with a slot under each word that has children | 0.1 ms | 7 s |
| A command of 18 slots, and 18 preferences that each name a value for one of them | 1 s | 1 s |

A slot competes with the words under every other parent that the phrase could mean. So if many similar words each have both a slot and words of their own, the work of `compare` grows with the square of their number. 3,000 take 1 s.

Each break has its own list of candidates. So if 100,000 similar words all become dangerous at once, the answer of `compare` can outgrow memory. 10,000 take 2 s.

The work of `compare` also grows with the square of the number of starred preferences that cover the very same phrase. 2,000 of them take a second or two.
