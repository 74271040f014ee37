# Notes

## Open questions about the spec
- **Should several denied details be doubted together?** Each is read plainly by itself. So "Why didn't the lawyer speak? Why didn't the lawyer resign?" shows 117 with no "?", since either one read plainly conflicts with the other. The same goes for one "not" that denies two columns, which another hierarchy could allow. The alternative is also to try a repeated denial, or one "not", as a whole.
- **Should "or older" count further from its number?** It has to come straight after the number or its wording, so "aged 50 years or older" is read as "aged 50", and so exactly 50. The alternative is to look past a word such as "years".

## Rules that must always hold
1. The count is exactly the people on the roster who fit every detail recognized about that source, anywhere in the draft.
2. A broader phrase never shrinks the count.
3. The count that a suggestion promises is the count that I get when I take it.
4. The deletion that's shown is the one that helps most.
5. I can see every detail that was counted, and I'm never told that the story is safe.
6. Tagging never changes my words, and what I save is what I get back.
7. A source whose crowd is too small is always in the title.
8. If reading one denial plainly would leave someone, but too few, I'm warned about that source.
9. Tagging without a selection never takes a word or a detail from another source.

## Other rules
Recognizing
- A detail counts for a source if any part of it is tagged with that source. There are 26 sources at most, one for each letter.
- Within a column, the earliest and then the longest wording wins. The same words can give details in several columns.
- A phrase can cross a hyphen or a line break, but not other punctuation or a blank line. A hyphen after a space is a dash, and so is "--", except in "3--5". A dash in a wording may be left out.
- Numbers are whole, in digits or in English words up to ninety-nine. "More than 10" is 11 or more, "under 10" is up to 9, "about 10" is 9 to 11, and "nearly 10" is 9 or 10. "At least", "at most" and "3 to 5" include their ends.
- "Or more", "or older", "or longer" and "or over" mean at least, and "or less", "or fewer", "or younger" and "or under" mean at most, straight after a plain number or the wording that holds it. "10+" and "10-plus" are at least 10. These words are listed, replaced and deleted with the detail.
- "And over", "10 plus" and the like add nothing to a number, and nor does "or more" after "about 10" or "3 to 5".
- A number that can't be read whole, such as "12 1/2", "2,5" or "a hundred and ten", gives no detail from its pieces, though "aged 42 1/2" is 42. "15 to 25" is recognized if either end is in its hierarchy line's range.
- "Not", "n't", "never", "non" or "no longer" just before a phrase or its article turns it around, unless the phrase begins with a pronoun. So does "no" before a comparison, as in "no less than". "Or not" never does. No other grammar is understood.
- Roster columns that the hierarchy doesn't describe, such as names, are shown but never recognized.

Warnings
- A crowd is too small if it's fewer than 5 people, unless `--crowd` gives another number. A count of 0 is a warning too: the details conflict, or one was misread.
- A source is in doubt if its crowd is large enough, but reading one denied detail plainly, with the rest as they are, would leave someone but too few. Its panel gives the denial with the smallest such count, and the earliest on a tie.
- A doubt changes no count and brings no suggestions.

Suggesting
- Each column gets one broader phrase: the narrowest that makes the crowd large enough, or else the narrowest that adds anyone, or else the narrowest. The best six are shown. One replaces every narrower mention about that source, but never a denial.
- A deletion is of a fact: it takes out all that the draft says about one roster column for that source. Words that fit the whole roster, such as "employee", stay.
- Two facts that share words go together if one can't go alone, as in "head office worker", and that column's other shared phrases then go whole too. The deletion is listed under one column's name, and ranked by the count that it leaves.
- A tie goes to the column whose details alone fit the fewest people.
- A change isn't offered if it would leave part of another detail in the story, no longer recognized or no longer tagged. A deletion then takes that detail's words too.
- A broader phrase isn't offered where it wouldn't be counted: if it would be lost in the word before it, or if the words that it replaces are tagged with two sources.
- A deletion leaves "…" in each of its places if the words around one would join to say something new, as in "not her manager".
- If the editor has no way to make the best deletion, it names that column and its count for the writer to delete by hand, and `d` does nothing.
- Spaces, capitals, and "a" or "an" are tidied after a change. Other grammar, and any blank line that's left, are the writer's to mend.

The title and the margin
- As room runs out, the title drops its words, then the largest crowds that aren't in doubt ("+3 more"). Then it lists only the letters of those that are, after "In doubt:", and at last only the small crowds' letters, after "Too few:".
- The margin drops a row's earliest counts, and then its largest crowds, for which it puts "+".

Editing and files
- A selection takes in whole words. Text that's typed in a passage, or at either end of it, joins it. Of several lines that are pasted at an end, only the one that touches it does.
- With no selection, a letter leaves another source's words in the sentence, and the spaces and punctuation beside them, and the bottom line says whose they are. A detail that has both untagged words and theirs then counts for both sources. A selection retags all that it covers.
- A roster is refused if a described column has a blank, or a value that the hierarchy doesn't list. A draft is refused if a brace isn't part of a tag and isn't written `\{` or `\}`.
- A hierarchy is refused if a line is indented with another kind of space than the one above, such as tabs or no-break spaces, unless the column is of numbers.
- Files are UTF-8, and a line ends at LF, CR LF or CR. A draft is saved with LF line endings and no byte-order mark, so a U+FEFF in the story is written after a backslash.
- A new draft, practice.txt included, is its owner's alone from the moment that it exists. One that's already there keeps its permissions.
- A save asks before it overwrites a file that something else has changed, and `q` asks about unsaved changes.
- After Ctrl-C or a signal, unsaved changes go to `unsaved-TIME.txt` in the working folder, which only its owner can read. If that fails, they're printed.
