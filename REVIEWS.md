# Reviews

## 2027-01-09, of 73a2b8b
One bug was found. The cases use the practice roster and hierarchy, and a crowd of 5.

Tried in the built program, on a terminal:
- Odd ages, denials, spaces and quotation marks, names that look like articles, and long lists in the smallest window.
- Drafts that were linked, cut short, replaced or removed while open, `--plain` piped into itself, Ctrl-C and a hangup. No work was lost.
- Rosters that were cut short, doubled, or had a byte-order mark and CR LF.
- A draft of 200,000 words (under 1 s to open, or to take a suggestion), and 100,000 people with 3,000 job titles (12 s to open).

A test that isn't committed also pressed 30 random keys in each of 5,000 awkward drafts, and took about 3,800 suggestions. It saw no panic, every draft read back the same after each key, and undo always led back to the start.

### Bug: a suggestion misspells a name that ends in "An" or "'an"
| Draft | Key | Right answer | What the program gave |
|-|-|-|-|
| `{A: The accountant, 42, told Ms. An she would quit.}` | `3` ("they") | told Ms. An they would quit | told **Ms. A** they would quit |
| `By Nguyen Van An`, a blank line, `{A: She is an accountant, 42.}` | `3` ("they") | The byline stays as it is. | By Nguyen Van **A** |
| `{A: The Xi'an Legal clerk spoke.}` | `1` ("back-office") | The Xi'an back-office clerk | The **Xi'a** back-office clerk |
| `{A: A former Ping An lawyer spoke.}` | `d` | A former Ping An spoke. | A former Ping **A** spoke. |

NOTES.md lets a suggestion tidy "a" or "an", but these are names of a person, a city and a company. The panel doesn't show the change, the bottom line only counts the phrase, and the wrong name is saved. In the second case it's in another paragraph, and untagged.

### For the owner to decide
Each of these follows the rules as they're written, but could hurt a user.

A suggestion can still change what someone said. In each of these drafts, "person" is offered for "woman", and taking it rewrites her words:
1. **A quotation inside another:** `{A: “I was told “keep quiet” as a woman,” said an accountant, 42.}`. NOTES.md has this as an open question.
2. **A quotation that's closed in a later paragraph:** `{A: “I left.`, a blank line, `As a woman I was ignored,” said an accountant, 42.}`. The ticket only says that one which *isn't* closed ends with its paragraph.
3. **A speech whose paragraphs have no blank line between them,** as in text from a word processor: `{A: "I left.`, one line break, `"As a woman I was ignored," said an accountant, 42.}`. The second paragraph is read the wrong way round, so "accountant" is listed as quoted.
4. **The ticket's two limits:** `{A: ‘As a woman I was ignored,’ said an accountant, 42.}`, and `{A: The 12" pipe burst. "As a woman I was ignored," said an accountant, 42.}`.

A crowd can look large enough when it isn't, with no warning:

5. **Two misread denials:** `{A: Why didn't the lawyer speak? Why wasn't the lawyer asked?}` shows 117, with no "?". There are 3 lawyers. README.md names this gap.
6. **An age before a dash or a colon isn't recognized:** `{A: An accountant, 42—who asked not to be named—spoke.}` and `{A: "We knew," said an accountant, 42: "All of us."}` show 10. With a comma there, 2 fit.
7. **A roster whose rows were pasted in twice** is accepted, names and all, so `{A: lawyer}` shows 6 of 240.

Smaller things:

8. "Not yet 40 years old" and "aged forty-something" are both read as exactly 40. The list shows that.
9. In a draft that was written elsewhere, `\\server\share` is shown, and printed by `--plain`, as `\server\share`. README.md and NOTES.md only explain `\\` in a marker.

## 2027-01-09, second review, of e560f61
Two more bugs were found. The code is the same as above, so that review's bug is still open. The cases use the practice roster and hierarchy, and a crowd of 5, unless they say otherwise.

Tried in the built program, on a terminal, where the first review didn't look:
- Tagging sentences in newspaper style, ordinary phrases that resemble a number's qualifier, other languages' quotation marks and scripts, emoji, and control characters.
- The pin menus twice over, with pasted text, with keys in one burst and through a resize. The roster page, Alt keys, and a paste of 2 MB.
- Two editors on one draft, a save and a rescue that both fail, SIGQUIT, drafts that aren't UTF-8, and odd paths and options. No work was lost.
- Rosters with ragged rows, stray quotes and cells of several lines. Each was read correctly or refused.
- 26 sources in 20,000 words with 100,000 people, and a draft with 5,000 pins and 5,000 dismissals. Each took under 2 s to open, or to take a deletion.

### Bug: tagging a sentence stops at "Ms.", "Jan." or "U.S.", so a small crowd looks large enough
Open each draft, which has no tags, and press `A`.

| Draft | Right answer | What the program tagged | What it showed |
|-|-|-|-|
| `The accountant told Ms. Lee that she is 42 years old.` | 1 fits, with a warning | `{A: The accountant told Ms.}` | **10**, with no warning |
| `The accountant, who quit on Jan. 5, is 42 years old.` | 2 fit, with a warning | `{A: The accountant, who quit on Jan.}` | **10**, with no warning |
| `The accountant at Quillfeather’s U.S. Finance office is 42 years old.` | 2 fit, with a warning | `{A: The accountant at Quillfeather’s U.S.}` | **10**, with no warning |

README.md says that a letter tags the sentence's untagged words. Each draft is one sentence, written as a newspaper would write it, and neither README.md nor NOTES.md gives this limit. The right answers are what the program shows once the whole sentence is tagged. The only signs are where the color stops, and the title's dim count of untagged details, which a story with other people in it shows anyway.

A suggestion also puts a capital there. In `{A: The accountant, 42, joined the U.S. Finance team.}`, `3` gives "the U.S. **Back-office** team", where "back-office" is right.

### Bug: some emoji are invisible in the story
The draft `She texted "⚠️ seals failed" and "❤️".` should be shown as it's written. The program shows `She texted "  seals failed" and " ".`, and never sends either symbol to the terminal. The same goes for ✔️, ®️ and 1️⃣, though 👍🏽 and 🇫🇷 are drawn. They're still in the saved draft, so a writer who pastes a source's message can publish characters that the editor never showed.

### For the owner to decide
These go on from the nine above.

10. **"Over" and "or more" are always read as part of the number,** which can hide a small crowd. `{A: Over 10 years at the company, the accountant saw it all.}` shows 7, and with "In 10 years", 1 fits. `{A: The accountant, 42, or more likely a colleague, leaked it.}` shows 8, though 2 accountants are 42. The list shows both readings.
11. **A suggestion can leave half of a number behind.** In `{A: The accountant has 11 or 12 years of service.}`, `1` promises 7 and gives "11 or ten to nineteen years of service". The 11 is still there for a reader, and isn't listed.
12. **Alt+Backspace or Alt+B ends typing,** as Esc does, so the next letters are commands. While typing at the end of `{A: A lawyer who}`, Alt+Backspace and then "needs" deletes "lawyer" and saves the draft. `u` brings it back.
13. **German and French quotation marks protect nothing.** In `{A: „As a woman I was ignored,“ said an accountant, 42.}`, "person" is offered for "woman", and "accountant" is listed as quoted. It's offered between `«` and `»` too. README.md names only two limits.
14. **A suggestion rewrites a link.** In `{A: The lawyer is at https://example.com/legal/her-memo.pdf or hr@example.com.}`, `1` gives `their-memo.pdf`, and the panel shows just "her".
15. **"In her 40s" is broadened to "in her in middle age",** by `2` in `{A: An accountant in her 40s spoke.}`. The practice hierarchy has "in her forties" whole, but only "40s".
16. **A wording such as "Plant A" or "R&D" needn't be in capitals,** though exercise/hierarchy.txt says that a word in capitals has to be. With a hierarchy that has "Plant A", "told to plant a story" is read as that site.
17. **The `r` page can't scroll sideways.** In 80 columns, a roster that begins with a long column of notes shows no names.
