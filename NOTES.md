# Notes

## Open questions about the spec
- **How small is too small?** The spec doesn't say. It's fewer than 5 people, unless `--crowd` gives another number.
- **Is a deletion of one mention, or of a fact?** Deleting one of two mentions of an age hides nothing, so a deletion takes out all that the draft says about one roster column for that source.
- **What if nobody fits?** The count is 0, which is a warning like any other small crowd: the details conflict, or one was misread.

## Rules that must always hold
1. The count is exactly the people on the roster who fit every detail recognized about that source, anywhere in the draft.
2. A broader phrase never shrinks the count.
3. The count that a suggestion promises is the count that I get when I take it.
4. The deletion that's shown is the one that helps most.
5. I can see every detail that was counted, and I'm never told that the story is safe.
6. Tagging never changes my words, and what I save is what I get back.
