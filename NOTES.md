# Notes

## Rules that must always hold
1. A source's count is exactly the people on the roster who fit all of its pins, and every detail recognized about it that I haven't dismissed, anywhere in the draft.
2. A broader phrase never shrinks the count.
3. The count that a suggestion promises is the count that I get when I take it.
4. The deletion that's shown is the one that helps most, whether or not its words are quoted.
5. I can see every detail that was counted, and every visible character that I'd publish.
6. I'm never told that the story is safe.
7. Tagging, pinning and dismissing never change my words.
8. What I save is what I get back, with its tags, pins and dismissals.
9. A source whose crowd is too small is always in the title.
10. If reading one denial plainly would leave someone, but too few, I'm warned about that source.
11. Tagging without a selection never takes a word or a detail from another source.
12. A dismissal hides just that one detail, in those words, from that one source.
13. `--plain` prints no tag, pin or dismissal.
14. Taking a suggestion never changes a quotation.
15. Tidying after a suggestion never respells any word but the article "a" or "an". A name such as An that begins a sentence or a line is taken for the article.

## Other rules
These are the ones that neither SPEC.md nor README.md gives.

Recognizing
- A detail counts for a source if any part of it is tagged with that source.
- Within a column, the earliest and then the longest wording wins. The same words can give details in several columns.
- A phrase can cross a hyphen or a line break, but not other punctuation or a blank line. A hyphen after a space is a dash, and so is "--", except in "3--5". A dash in a wording may be left out.
- Numbers are whole, in digits or in English words up to ninety-nine. "More than 10" is 11 or more, "under 10" is up to 9, "about 10" is 9 to 11, and "nearly 10" is 9 or 10. "At least", "at most" and "3 to 5" include their ends. "15 to 25" is recognized if either end is in its hierarchy line's range.
- "Or more", "or older", "or longer" and "or over" mean at least, and "or less", "or fewer", "or younger" and "or under" mean at most, straight after a plain number, after that number and "year" or "years", or after the wording that holds it. "10+" and "10-plus" are at least 10. These words are listed, replaced and deleted with the detail.
- "Not", "n't", "never", "non" or "no longer" just before a phrase or its article turns it around, unless the phrase begins with a pronoun. So does "no" before a comparison, as in "no less than". "Or not" never does.

Sentences and tagging
- A sentence ends at a blank line, or at a `.`, `!` or `?` that a space follows, unless the next word begins with a small letter. Tagging and a suggestion's capitals both go by that. A line of nothing but spaces is blank, here and everywhere.
- A full stop ends no sentence after a word of one letter, as in "U.S." or "J. Lee", or after Mr, Mrs, Ms, Dr, Prof, St, Jr, Sr, Inc, Co, Corp, Ltd, Jan, Feb, Aug, Sept, Oct, Nov or Dec, unless a closing quotation mark, a `)` or a blank line follows it. An abbreviation needs just those capitals, so "10 ms." ends one. The last letter of "didn't", "R&D" or "Jay-Z" isn't a word of one letter, and nor is a digit.
- With no selection, a letter also leaves the spaces and punctuation beside another source's words, and the bottom line says whose they are. A detail that has both untagged words and theirs then counts for both sources.
- A selection takes in whole words, and a letter retags all that it covers.

Pinning
- A pin counts besides what's recognized in its words. It's on whole words, without the spaces and punctuation at a selection's ends. Untagged words can be pinned, and count once they're tagged.
- A pinned number needn't be inside any of the hierarchy's ranges.
- The same words can have a pin in each column, and pinning a column again replaces that pin. A pin that would share only some words with another, in any column, is refused.
- Text that's typed inside a pin joins it, and so does a broader phrase for some of its words. Text at either end doesn't, except for letters while they're a part of its first or last word.
- A pin goes when the last of its words does. Retagging or untagging keeps it, and removing it takes it from every source.

Dismissing
- A dismissed detail raises no doubt, and `n` and `p` still stop at it. If it's in a quotation, it's still listed as quoted.
- Once an edit has ended a dismissal, only undo brings it back. Spaces between its words, or a capital that a suggestion gives them, don't end it. Nor does a word that's typed just before them, though the detail may be lost or counted until that word is finished.

Warnings
- A count of 0 is a warning too: the details conflict, or one was misread.
- As room runs out, the title drops its words, then the largest crowds that aren't in doubt ("+3 more"). Then it lists only the letters of those that are, after "In doubt:", and at last only the small crowds' letters, after "Too few:".
- The margin drops a row's earliest counts, and then its largest crowds, for which it puts "+".

Broader phrases
- Each column gets one broader phrase: the narrowest that makes the crowd large enough, or else the narrowest that adds anyone, or else the narrowest. The best six are shown. One replaces every narrower mention about that source, but never a quoted one, nor a denial, unless that's among a pin's words. A quoted one still counts, so the phrase may add nobody.
- A pin's words are replaced by a broader phrase's first wording. If they overlap a recognized mention that's replaced too, one wording replaces both: that of the earlier, then the longer, and then the pin.
- A broader phrase isn't offered if it would change no word and only drop a pin, if it would be lost in the word before it, or if the words that it replaces are tagged with two sources. Nor is it offered in a draft that has a quotation, if its own quotation marks would make another.

Deletions
- A deletion is of a fact: it takes out all that the draft says about one roster column for that source. Words that fit the whole roster, such as "employee", stay. The editor can't delete a fact that a quotation gives, even where it's repeated outside.
- If a fact can't go without breaking a detail that shares its words, as in "head office worker", the two go together, and that column's other shared phrases then go whole too. The deletion is listed under one column's name, and ranked by the count that it leaves.
- On a tie, a deletion that the editor can make comes first, and then the column whose details alone fit the fewest people.
- A deletion leaves "…" in each of its places if the words around one would join to say something new, as in "not her manager".

Either kind of suggestion
- A change isn't offered if it would leave part of another detail in the story, no longer recognized or no longer tagged, unless that detail is dismissed. Nor is it offered if it would make a dismissed detail count again, and so shrink the crowd.
- Spaces and capitals are tidied after a change. An "a" or "an" just before it is fitted to the word that now follows, if it's a word of its own, in the same paragraph, and either in small letters or first in its sentence or line. It isn't a word of its own if an apostrophe, a hyphen, a slash or the like ties it to the word before. Whether it's first is judged before the change, and punctuation before it doesn't count.

Editing
- A letter with its accents or vowel signs, or an emoji of several parts, is one character to move over, select or delete. An accent with no letter is drawn on a space. A control character is drawn as "?", and so is a sign that has no width and joins nothing, such as U+0600.
- Text that's typed in a passage, or at either end of it, joins it. Of several lines that are pasted at an end, only the one that touches it does.
- A `“` inside a quotation, or a `”` outside one, is an ordinary character.

Files
- A roster is refused if a described column has a blank, or a value that the hierarchy doesn't list.
- A hierarchy is refused if a line is indented with another kind of space than the one above, such as tabs or no-break spaces, unless the column is of numbers.
- A draft is refused if a brace isn't part of a tag, a pin or a dismissal, and isn't written `\{` or `\}`. Dropping a saved dismissal that matches nothing isn't an unsaved change.
- `--plain` reads no roster or hierarchy, so it prints a draft whatever that pins. It adds no line break, refuses a draft that's named but missing, and replaces control characters only on a terminal.
- Files are UTF-8, and a line ends at LF, CR LF or CR. A draft is saved with LF line endings and no byte-order mark, so a U+FEFF in the story is written after a backslash.
- A new draft, practice.txt included, is its owner's alone from the moment that it exists. One that's already there keeps its permissions.
- A save asks before it overwrites a file that something else has changed, and `q` asks about unsaved changes.
- After Ctrl-C or a signal, unsaved changes go to `unsaved-TIME.txt` in the working folder, which only its owner can read. If that fails, they're printed.
