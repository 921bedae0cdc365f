# Notes

## Open questions about the spec
- **Which word is too short, if a phrase abbreviates one dangerous word, and a later word of it starts only dangerous words?** Here it's the first, since every reading that's left abbreviates one. With `reload in` and `release install`, where all but `release` are dangerous, `rel i` is too short at word 1 (reload). The alternative is word 2, as for any other word that starts only dangerous words. Nothing runs either way.
- **Are "words that must be spelled out" and "dangerous" words two things?** Here they're one mark, `is_dangerous`. It covers that word alone, so `wr erase` reaches `write erase` unless `write` is marked too.
- **Is an alias of a dangerous word an abbreviation?** Here it's another full spelling, so it works when typed in full. But no spelling of a dangerous word may be just the start of another, since typing it would abbreviate that one. So `erase` with the alias `er`, `erase` with `wipe` and `w`, and `er` with `erase` are all refused. That's the safer reading, and it also refuses a dangerous `rm` with the alias `rmdir`.
- **What is a "reserved form"?** Here it's a word that takes part in matching but never runs, which holds a place for a command that's planned or retired.
- **How far does "always beats" go?** Here it holds among all the words that could stand at that place, even under different earlier words, and no later word undoes it. With `show ip` and `set ipv6 route`, `s ip route` is unknown. It beats a preference too: with `show ipv6` and `shutdown ip`, `sh ip` runs `shutdown ip`, even if `sh *` prefers `show`. The alternative is to hold it only among words with the same parent, so that `sh ip` is in doubt and the preference settles it.
- **Should a preference be refused if a full spelling always overrides it?** Here it's accepted, and does nothing for that form: beside `show ip`, preferring `show ipv6` for `sh ip`. Refusing it would catch the mistake, but then adding `ip` would stop a vocabulary with a saved `sh i[pv6]` from building.
- **Should a word's JSON refuse unknown fields, however it's read?** Here that's up to the caller. With plain `json.decode`, `"dangerous": true` is skipped, and `r` runs `reload`. Refusing would also stop callers from keeping fields of their own, such as help text, in the same file.
- **Should `shorten` and `compare` have a limit on their work?** Here they have none, so long commands with many similar words can take minutes and gigabytes (README.md, under Speed). With a limit, `compare` could fail, and a short form might not be the shortest.
- **Do commands take arguments?** The spec has none, so every word of a phrase has to be in the tree.

## Rules that must always hold
1. A word that I spell in full is never taken for a longer word that starts with it.
2. I never reach a dangerous word by abbreviating it.
3. Every short form that's suggested to me expands back to its own command.
4. If my phrase could mean several things, and no preference settles it, I get the candidates and never a guess.
5. A comparison reports every phrase that stops meaning its command, also through a merge, and no other.
6. The preferences that a comparison suggests bring back the phrases that they're for, and change no other.
7. If my phrase could be an abbreviation of a dangerous command, it runs another command only when a full spelling, a minimum length, a later word or a preference says so.

## Other rules that a user would notice
- Matching is case-sensitive, and doesn't normalize Unicode. Lengths count code points, and a phrase is split at ASCII whitespace.
- A spelling can't be empty, or have an ASCII space, a control character or one of `[]|*`. Other spaces and invisible characters count as letters. Words with the same parent can't share one.
- The end of a phrase settles nothing. With `save` and `show users`, `s` is ambiguous.
- A phrase that's too short at an earlier word, or because of a preference, lists just the dangerous words that the remaining readings abbreviate there. Preferences narrow those readings first. A word that's too short by itself lists every word that it starts, whatever is preferred.
- Candidates are in the vocabulary's order. Reserved words are among them, but aren't among the choices for an incomplete phrase. A word that has only reserved children is incomplete with no choices, unless it stands alone.
- A preference is refused if one of its forms is neither a spelling of its word nor an abbreviation that the word allows, or if it has no star and doesn't name a command.
- A short form may use an alias, and may lean on later words or a preference.
- Only a phrase that expanded to a command can break. Breaks are in the order of the earlier vocabulary's commands.
