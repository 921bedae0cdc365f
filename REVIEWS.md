# Reviews

## 2027-01-07, of 0eda1dd
I found one bug, which is in the time and memory of `compare`, and no wrong answer.

### Bug: `compare` takes minutes when a slot and a list of words are under commands that start alike
Each input has no preferences, and is compared with itself. The right answer is no breaks, within seconds. README.md measures 7 s for 90,000 commands with slots, and said that the work grows in step with a wide vocabulary. Its warnings are about long commands, and about many similar words that each have both a slot and words of their own. These inputs have neither. The program's answers were right, and the times are from `stet build`.

**A. 61,000 commands of two or three words took 5 minutes.**
- `install p00000-lib` to `install p59999-lib`
- `inspect <name> field000-info` to `inspect <name> field999-info`

With `query` in place of `inspect`, it took 0.4 s. With half of each list it took 76 s, and with a quarter 18 s, so twice the size is four times the work.

**B. 750 commands of four words took 2 minutes and 8.3 GB.** For each NNN from 000 to 249:
- `set NNN-option <value> <scope>`
- `show <device> NNN-counter <count>`
- `send <host> <port> NNN-event`

With `view` and `post` in place of `show` and `send`, it took 8 ms and 15 MB. With 50 of each it took 1 s, and with 100 it took 9 s and 540 MB, so twice the size is eight times the work.

### For the owner to decide
Each of these follows README.md or NOTES.md, so none is a bug. But I ran each, and it could hurt a user.
1. **Swapping two slots isn't reported.** If `copy <from> <to>` becomes `copy <to> <from>`, `compare` finds no break, since a slot's name doesn't count. `c a b` gave `a` as `<from>`, and now gives it as `<to>`.
2. **A flag in the wrong case runs its neighbor.** With only `branch -d <b>`, `branch -D x` runs it. A vocabulary with both `-d` and `-D` is refused (the first question in NOTES.md).
3. **A preference for one value takes over the same value in another case.** With `p gw` for `ping <h>`, and then `p GW` for `purge <f>`, both are accepted, and `p gw` runs `purge <f>` (the second question).
4. **A short value runs the word beside its slot.** With `drop <table>` and `drop all`, `drop a` and `drop A` run `drop all`, unless `all` is dangerous or has a minimum length.
5. **A full spelling picks another parent, against a preference.** With `show ipv6` and `shutdown ip`, `sh ip` runs `shutdown ip`, even if `sh *` prefers `show`.
6. **A command that's replaced, but stays as an alias, isn't reported.** If `stop` becomes `destroy` with the alias `stop`, `s` runs `destroy`, and there's no break.
7. **One stale preference refuses the whole vocabulary.** A saved `sh int` for `show interfaces` does so once `interfaces` is removed, or gets a minimum length of 4. `compare` can't warn of it, since the later vocabulary can't be built.
8. **Pasted text can become a value.** With `delete <file>` and `delete all`, `delete all` with a no-break space after it runs `delete <file>`. Two lines count as one phrase, so `delete`, a newline and `reload` has `reload` as its file. Values and the line in full keep control characters, and aren't quoted for a shell.

### What I tried
All of it went through a separate program that imports the package by `stet add`.
- 1,600 random pairs of vocabularies, with slots, aliases, marks, capitals, non-ASCII letters and preferences, against my own model in Python. All agreed, on 8 million phrases, 12,000 short forms and 8,800 breaks. That covers every kind of answer, values, the shortest forms and examples, the order of breaks, and the suggested preferences.
- Empty vocabularies and phrases, malformed patterns, a value of 10 MB, a phrase of a million words, and a name of 10,000 letters.
- JSON with a repeated or null mark, half a surrogate pair, or 20,000 levels. Each is refused, with no panic.
- Options with values in any order (18,000 commands), lists of 16,000 words that become a slot and the reverse, 16,000 preferences for values, and 20 versions in a row that each keep the advice so far. Each took seconds at most.
