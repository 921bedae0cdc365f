# Notes

## Rules that must always hold
1. A word that I spell in full is never taken for a longer word that starts with it, or for a value.
2. I never reach a dangerous word by abbreviating it. If my phrase could be such an abbreviation, it runs another command only when a full spelling, a minimum length, a later word or a preference says so.
3. Every short form that's suggested to me expands back to its own command, with any values that the command takes when it's typed in full.
4. If my phrase could mean several things, and no preference settles it, I get the candidates and never a guess.
5. A comparison reports every phrase that stops meaning its command, whatever its values, also through a merge or when its slots trade names, and no other.
6. The preferences that a comparison suggests bring back the phrases that they're for, and change no other.
7. My values come back in order, exactly as I typed them, and a word that spells or abbreviates a slot's sibling is never that slot's value.
8. Whether I type a command's words in capitals or in small letters, I get the same answer. That goes for A to Z, and no other letters.

## Other rules that a user would notice
These are the ones that neither SPEC.md nor README.md gives.

### Words
- "Dangerous" and "must be spelled out" are one mark, `is_dangerous`, on that word alone. So `wr erase` reaches `write erase` unless `write` is marked too.
- A slot's name has something between its brackets, so `<>` is refused, and it's otherwise checked as any spelling is. But it isn't a spelling: typed in a phrase, `<host>` or `<h` is a value like any other.
- A spelling with white space or an invisible character is a `:bad_spelling`. The message gives the first such character, even if that's an ASCII space or a tab.
- A refusal quotes what I wrote, with its capitals.

### Expanding
- Matching doesn't normalize Unicode. Lengths count code points, and a phrase is split at ASCII whitespace.
- A full spelling wins among all the words that could stand at that place, under any parent, and no later word undoes it. With `show ipv6` and `shutdown ip`, `sh ip` runs `shutdown ip`, even if `sh *` prefers `show`.
- The end of a phrase settles nothing. With `save` and `show users`, `s` is ambiguous.
- A word that's too short by itself lists every word that it starts, whatever is preferred. A phrase that's too short at an earlier word, or because of a preference, lists just the dangerous words that it abbreviates there, among the meanings that preferences leave. With `reload in` and `release install`, where all but `release` are dangerous, `rel i` is too short at word 1 (reload).
- Candidates are in the vocabulary's order. Reserved words are among them, but aren't among the choices for an incomplete phrase. A word that has only reserved children is incomplete with no choices, unless it stands alone.

### Preferences
- A preference is refused if one of its forms is neither a spelling of its word nor an abbreviation that the word allows, or if it has no star and doesn't name a command. One that a full spelling overrides is accepted, and does nothing for that form, so that saved preferences keep working when a word is added.
- A pattern is malformed if it has a slot's name, or anything else that starts with `<` and isn't in README.md's notation, whose `<any>`, `<not:` and `<is:` have to be in small letters. It's also malformed if it encodes a value that can't be typed as one word.
- A preference's `means`, and the command that's given to `shorten`, may be in any case, but have each slot's current name. So renaming a slot means renaming it in saved preferences too.

### Shortening and comparing
- Shortening and comparing have no limit on their work.
- A short form may use an alias, and may lean on later words or a preference.
- Short forms, and a break's pattern and example, are in small letters, except for a slot's name.
- Only a phrase that expanded to a command can break. Breaks are in the order of the earlier vocabulary's commands.
- Changing only the case of a name breaks nothing.
- When commands are merged, a slot's name doesn't count in deciding which has "exactly its names". If `delete <file>` and `Purge <file>` become `purge <path>` with the alias `delete`, only the phrases of `delete <file>` break. A command whose slot takes another's name still counts as one of those that are merged. If `move <from> <to>` and `rename <old> <new>` become `move <to> <from>` with the alias `rename`, both break.
