# Reviews

## 2027-01-09, of 73a2b8b
One bug was found. The cases use the practice roster and hierarchy, and a crowd of 5.

Tried in the built program, on a terminal:
- Odd ages, denials, spaces and quotation marks, names that look like articles, and long lists in the smallest window.
- Drafts that were linked, cut short, replaced or removed while open, `--plain` piped into itself, Ctrl-C and a hangup. No work was lost.
- Rosters that were cut short, doubled, or had a byte-order mark and CR LF.
- A draft of 200,000 words (under 1 s to open, or to take a suggestion), and 100,000 people with 3,000 job titles (12 s to open).

A test that isn't committed also pressed 30 random keys in each of 5,000 awkward drafts, and took about 3,800 suggestions. It saw no panic, every draft read back the same after each key, and undo always led back to the start.

### Bug: a suggestion misspells a name that ends in "An" or "'an"
| Draft | Key | Right answer | What the program gave |
|-|-|-|-|
| `{A: The accountant, 42, told Ms. An she would quit.}` | `3` ("they") | told Ms. An they would quit | told **Ms. A** they would quit |
| `By Nguyen Van An`, a blank line, `{A: She is an accountant, 42.}` | `3` ("they") | The byline stays as it is. | By Nguyen Van **A** |
| `{A: The Xi'an Legal clerk spoke.}` | `1` ("back-office") | The Xi'an back-office clerk | The **Xi'a** back-office clerk |
| `{A: A former Ping An lawyer spoke.}` | `d` | A former Ping An spoke. | A former Ping **A** spoke. |

NOTES.md lets a suggestion tidy "a" or "an", but these are names of a person, a city and a company. The panel doesn't show the change, the bottom line only counts the phrase, and the wrong name is saved. In the second case it's in another paragraph, and untagged.

### For the owner to decide
Each of these follows the rules as they're written, but could hurt a user.

A suggestion can still change what someone said. In each of these drafts, "person" is offered for "woman", and taking it rewrites her words:
1. **A quotation inside another:** `{A: “I was told “keep quiet” as a woman,” said an accountant, 42.}`. NOTES.md has this as an open question.
2. **A quotation that's closed in a later paragraph:** `{A: “I left.`, a blank line, `As a woman I was ignored,” said an accountant, 42.}`. The ticket only says that one which *isn't* closed ends with its paragraph.
3. **A speech whose paragraphs have no blank line between them,** as in text from a word processor: `{A: "I left.`, one line break, `"As a woman I was ignored," said an accountant, 42.}`. The second paragraph is read the wrong way round, so "accountant" is listed as quoted.
4. **The ticket's two limits:** `{A: ‘As a woman I was ignored,’ said an accountant, 42.}`, and `{A: The 12" pipe burst. "As a woman I was ignored," said an accountant, 42.}`.

A crowd can look large enough when it isn't, with no warning:

5. **Two misread denials:** `{A: Why didn't the lawyer speak? Why wasn't the lawyer asked?}` shows 117, with no "?". There are 3 lawyers. README.md names this gap.
6. **An age before a dash or a colon isn't recognized:** `{A: An accountant, 42—who asked not to be named—spoke.}` and `{A: "We knew," said an accountant, 42: "All of us."}` show 10. With a comma there, 2 fit.
7. **A roster whose rows were pasted in twice** is accepted, names and all, so `{A: lawyer}` shows 6 of 240.

Smaller things:

8. "Not yet 40 years old" and "aged forty-something" are both read as exactly 40. The list shows that.
9. In a draft that was written elsewhere, `\\server\share` is shown, and printed by `--plain`, as `\server\share`. README.md and NOTES.md only explain `\\` in a marker.
