# Reviews

## 2027-01-07, of 0eda1dd
I found one bug, which is in the time and memory of `compare`, and no wrong answer.

### Bug: `compare` takes minutes when a slot and a list of words are under commands that start alike
Each input has no preferences, and is compared with itself. The right answer is no breaks, within seconds. README.md measures 7 s for 90,000 commands with slots, and said that the work grows in step with a wide vocabulary. Its warnings are about long commands, and about many similar words that each have both a slot and words of their own. These inputs have neither. The program's answers were right, and the times are from `stet build`.

**A. 61,000 commands of two or three words took 5 minutes.**
- `install p00000-lib` to `install p59999-lib`
- `inspect <name> field000-info` to `inspect <name> field999-info`

With `query` in place of `inspect`, it took 0.4 s. With half of each list it took 76 s, and with a quarter 18 s, so twice the size is four times the work.

**B. 750 commands of four words took 2 minutes and 8.3 GB.** For each NNN from 000 to 249:
- `set NNN-option <value> <scope>`
- `show <device> NNN-counter <count>`
- `send <host> <port> NNN-event`

With `view` and `post` in place of `show` and `send`, it took 8 ms and 15 MB. With 50 of each it took 1 s, and with 100 it took 9 s and 540 MB, so twice the size is eight times the work.

### For the owner to decide
Each of these follows README.md or NOTES.md, so none is a bug. But I ran each, and it could hurt a user.
1. **Swapping two slots isn't reported.** If `copy <from> <to>` becomes `copy <to> <from>`, `compare` finds no break, since a slot's name doesn't count. `c a b` gave `a` as `<from>`, and now gives it as `<to>`.
2. **A flag in the wrong case runs its neighbor.** With only `branch -d <b>`, `branch -D x` runs it. A vocabulary with both `-d` and `-D` is refused (the first question in NOTES.md).
3. **A preference for one value takes over the same value in another case.** With `p gw` for `ping <h>`, and then `p GW` for `purge <f>`, both are accepted, and `p gw` runs `purge <f>` (the second question).
4. **A short value runs the word beside its slot.** With `drop <table>` and `drop all`, `drop a` and `drop A` run `drop all`, unless `all` is dangerous or has a minimum length.
5. **A full spelling picks another parent, against a preference.** With `show ipv6` and `shutdown ip`, `sh ip` runs `shutdown ip`, even if `sh *` prefers `show`.
6. **A command that's replaced, but stays as an alias, isn't reported.** If `stop` becomes `destroy` with the alias `stop`, `s` runs `destroy`, and there's no break.
7. **One stale preference refuses the whole vocabulary.** A saved `sh int` for `show interfaces` does so once `interfaces` is removed, or gets a minimum length of 4. `compare` can't warn of it, since the later vocabulary can't be built.
8. **Pasted text can become a value.** With `delete <file>` and `delete all`, `delete all` with a no-break space after it runs `delete <file>`. Two lines count as one phrase, so `delete`, a newline and `reload` has `reload` as its file. Values and the line in full keep control characters, and aren't quoted for a shell.

### What I tried
All of it went through a separate program that imports the package by `stet add`.
- 1,600 random pairs of vocabularies, with slots, aliases, marks, capitals, non-ASCII letters and preferences, against my own model in Python. All agreed, on 8 million phrases, 12,000 short forms and 8,800 breaks. That covers every kind of answer, values, the shortest forms and examples, the order of breaks, and the suggested preferences.
- Empty vocabularies and phrases, malformed patterns, a value of 10 MB, a phrase of a million words, and a name of 10,000 letters.
- JSON with a repeated or null mark, half a surrogate pair, or 20,000 levels. Each is refused, with no panic.
- Options with values in any order (18,000 commands), lists of 16,000 words that become a slot and the reverse, 16,000 preferences for values, and 20 versions in a row that each keep the advice so far. Each took seconds at most.

## 2027-01-07, of c682497
This is a second look at the same code, where the review above didn't go. I found two more bugs in speed, and no wrong answer. Both come from having many preferences for values, as a shell would if it saved each choice that its user made. Neither input has a list of words that competes with a slot, so mending the bug above may not mend these. README.md warns of neither, since these commands have three words at most, and no preference has a star.

The times are from `stet build`. The longest were taken with two runs going at once.

### Bug 1: `shorten` takes minutes on two commands, if two slots each have many preferences
The commands are `copy <from> <to>` and `compare <from> <to>`. For each NNNN from 0000 to 1999, two preferences mean `copy <from> <to>`:
- `c srcNNNN <any>`
- `c <any> dstNNNN`

`shorten("copy <from> <to>")` should give `cop <from> <to>` within seconds. It gave that after **3 minutes, with 1.1 GB**. The same choices, written as two preferences with `src0000|src0001|…` and `dst0000|dst0001|…`, took 2 ms.

With 500 of each it took 2 s, and with 1,000 it took 17 s, so twice the preferences is at least eight times the work. Comparing this vocabulary with itself grows alike, from 4 s to 42 s.

### Bug 2: `compare` takes minutes if many values have a preference, and many words may follow a slot
- The commands are `show <host>`, `set <host>`, and `set <host> opt0000-name` to `set <host> opt2999-name`.
- The preferences are `s host0000` to `s host9999`, and each means `show <host>`.

Compared with itself, it should give no breaks within seconds. It gave none after **4 minutes**, though no preference covers a phrase of three words. With half of each it took 42 s. The same choices, written as one preference with `host0000|host0001|…`, took 88 ms.

### For the owner to decide
These go on from the list above. Each follows README.md or NOTES.md, but I ran it, and it could hurt a user.

9. **A value can turn a harmless habit into a dangerous command.** Take `describe <name>` and `delete all`, where `all` is dangerous and `d <any>` prefers `describe <name>`. `d web` and `d al` describe, but `d all` runs `delete all`. Marking `delete` too stops it.
10. **Losing a mark isn't reported.** If `reload` stops being dangerous, or `wipe` stops being reserved, `compare` finds no break, though `r` now runs `reload`. A misspelled `"dangerous": true`, read by plain `json.decode`, loses the mark in the same way.
11. **A number abbreviates a longer one.** With `vlan 100` and `vlan 2000`, `vlan 10` runs `vlan 100`. With `timeout <s>` and `timeout 3600`, `timeout 360` runs `timeout 3600`.
12. **A minimum length hands a phrase to another command's slot.** With `configure terminal`, where `configure` needs 4 letters, and `connect <host>`, `con terminal` connects to the host `terminal`.
13. **Caps Lock turns a word with an accent into a value.** With `delete <file>` and a dangerous `delete éléments`, `DELETE ÉLÉMENTS` runs `delete <file>`. So does `delete éléments` with combining accents.
14. **Long commands strain `compare` even in a vocabulary that you trust.** README.md warns of this growth, but only advises against a stranger's vocabulary.
    - Two versions of some Redis-like commands (2,055 and then 3,981, of up to 16 words) gave 59,241 breaks, in 4 s and 1.4 GB.
    - Let `echo`, `edit` and `exec` each take 1 to 19 values, and then an optional word of its own, such as `echoflag`. That's 114 commands. Adding an `erase` like them passed 9 GB in 15 s, and I stopped it.
15. **Lists of candidates can fill memory with no dangerous word.** If `h host00000` to `h host04999` become first words with a minimum length of 5, `compare` takes 4 GB. With 10,000 it passed 9 GB, and I stopped it.

### What I tried
- Rule 10, against the package as it was before case was ignored (1a460ae), on 400 random pairs of vocabularies up to six words deep. The two agreed on 400,000 phrases, every short form and 50,000 breaks. Each line in full ran itself again in capitals.
- Commands modeled on Redis and on a router's access lists (8,000 of them), through `shorten`, `compare`, its advice and `compare` again.
- Lists of 20,000 words that gain a level, a twin, a competing slot or a dangerous parent, and a word with 8,000 aliases. Each took seconds at most.
- Starred preferences against later, reserved and dangerous words, a byte-order mark, a vertical tab, a NUL, emoji and repeated slot names.
- JSON at its limit. A command of 256 words is saved and read back, and a longer one is refused both ways.
- README.md's two examples, which print what they say, 200 tasks that share a vocabulary, and `stet release` on a copy, which passes.
