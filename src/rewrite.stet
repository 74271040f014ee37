// Replaces or deletes phrases, and tidies the spaces, capitals and articles around them.
import unicode
import ./draft { Cell, Draft, Source, Span, cells_of }
import ./pins
import ./sentences
import ./words { is_word_char }

// An empty wording deletes the span.
pub data Replacement { span: Span, wording: Text }

// The replacements have to be in reading order. Their wordings are tagged with `source`.
pub fn apply(story: Draft, replacements: [Replacement], source: Source) -> Draft {
  var seams = List<Seam>()
  var output = splice(story, changes_for(story, replacements, source), source, edit seams)
  for seam in reverse seams { mend(edit output, seam) }
  pins.trim(edit output)
  output
}

// A replacement, as the cells that go in its span.
type Change { span: Span, cells: List<Cell> }

fn changes_for(story: Draft, replacements: [Replacement], source: Source) -> List<Change> {
  replacements.map(each => Change {
    span: each.span,
    cells: story.with_pins_around(
      each.span,
      cells_of(fitted(each.wording, story.text(each.span)), source),
    ),
  })
}

// Makes the changes and tidies the spaces, but leaves capitals and articles to be mended.
fn splice(story: Draft, changes: [Change], source: Source, edit seams: List<Seam>) -> Draft {
  // Spaces aside, the spans are replaced, and every other character keeps its place and its tag.
  claim without_spaces(result.cells) == without_spaces(
    written(story.cells, changes) + between(story.cells, reached(changes), story.cells.size)
  )

  var output = Draft {}, done = 0
  for at, change in changes {
    invariant reached(changes[..at]) <= done
    invariant every skipped in reached(changes[..at])..done {
      skipped < story.cells.size and story.cells[skipped].char == ' '
    }

    invariant without_spaces(output.cells) == without_spaces(written(story.cells, changes[..at]))

    span = change.span
    output.cells.extend(story.cells[done..max(span.start, done)])
    follows_article = article_before(story, span.start) is some(word) and word.start >= done
    article = if follows_article { word_before(output, output.size()) } else { none }
    done = max(span.end, done)
    if change.cells.is_empty() {
      done += close_gap(edit output, story.cells.get(done)?.char)
    } else {
      keep_apart(edit output, change.cells[0], source)
    }

    seams.push(Seam {
      position: output.size(),
      needs_capital: needs_capital(story, span.start),
      article,
    })

    output.cells.extend(change.cells)
    keep_apart(edit output, story.cells.get(done), source)
  }

  output.cells.extend(story.cells[done..])
  output
}

spec fn without_spaces(cells: [Cell]) -> [Cell] { cells.filter(cell => cell.char != ' ') }

// How far into the story the changes go.
spec fn reached(changes: [Change]) -> Int {
  claim result >= 0

  last = changes.last() else return 0
  max(reached(changes[..changes.size - 1]), last.span.end)
}

// The story up to there, with the changes made.
spec fn written(cells: [Cell], changes: [Change]) -> [Cell] {
  last = changes.last() else return []
  earlier = changes[..changes.size - 1]
  written(cells, earlier) + between(cells, reached(earlier), last.span.start) + last.cells
}

spec fn between(cells: [Cell], start: Int, end: Int) -> [Cell] {
  if 0 <= start <= end <= cells.size { cells[start..end] } else { [] }
}

// Where the words in the output stop being the ones that were there before. An article before it
// is judged in the old draft, since a deletion could leave a name such as An first in its sentence.
type Seam { position: Size, needs_capital: Bool, article: Span? }

// Adds a space if the `next` character would run into the last word.
fn keep_apart(edit output: Draft, next: read Cell?, source: Source) {
  claim without_spaces(output.cells) == without_spaces(old output.cells)

  (some(last), some(first)) = (output.cells.last(), next) else return
  if not is_word_char(last.char) or not is_word_char(first.char) { return }
  var space = Cell { char: ' ', source }
  space.set_pins(last.pins().filter(pin => first.pins().has(pin)))
  output.cells.push(space)
}

// An aside that ended its sentence had no closing comma, and nor does its replacement.
pub fn fitted(wording: Str, original: Str) -> Str {
  if original.ends_with(",") { wording } else { wording.trim_suffix(",") }
}

// Removes the space that a deletion would leave over. If that's the `next` character, returns 1.
fn close_gap(edit output: Draft, next: Char?) -> Size {
  claim without_spaces(output.cells) == without_spaces(old output.cells)
  claim result == 0 or (result == 1 and next == ' ')

  previous = output.cells.last()?.char
  if next == ' ' { return Int(previous is none | some(' ' | '\n' | '(')) }

  if previous == ' ' and not (next is some(char) and is_word_char(char)) { output.cells.pop() }
  0
}

// Whether the words at this position begin a sentence with a capital, perhaps after a quotation
// mark or a bracket. Whatever takes their place needs one too.
fn needs_capital(story: Draft, position: Size) -> Bool {
  with_quotes = story.run_start(position, cell => cell.char is '"' | '“' | '(')
  sentences.begins_at(story, with_quotes) and not unicode.is_lower(story.cells[position].char)
}

// The "a" or "an" that's the last word before a position, in the same paragraph. With a capital in
// mid-sentence it's a name, as in Plant A or Ms. An.
fn article_before(story: Draft, position: Size) -> Span? {
  word = word_before(story, position)
  if sentences.has_blank_line(story, Span { start: word.end, end: position }) { return none }

  is_article = match story.text(word)[..] {
    "a" | "an" => true
    "A" | "An" => sentences.is_first_in_sentence_or_line(story, word.start)
    else => false
  }

  if is_article and words.joining_mark(story.cells, word.start) is none { word } else { none }
}

// It's empty if punctuation comes between.
fn word_before(story: Draft, position: Size) -> Span {
  end = story.run_start(position, cell => cell.char.is_space())
  Span { start: story.run_start(end, cell => is_word_char(cell.char)), end }
}

fn mend(edit story: Draft, seam: Seam) {
  at = seam.position
  if at >= story.size() or not is_word_char(story.cells[at].char) { return }
  if seam.needs_capital {
    story.cells[at].char = unicode.upper_char(story.cells[at].char)
  }

  // A second deletion can bring punctuation between the article and the seam.
  article = word_before(story, at)
  if seam.article != article { return }
  word = story.text(Span { start: at, end: story.run_end(at, cell => is_word_char(cell.char)) })
  ending = if takes_an(word.lower_ascii()) { "n" } else { "" }
  story.replace(
    Span { start: article.start + 1, end: article.end },
    ending,
    story.cells[article.start].source,
  )
}

// Goes by spelling, with the commonest exceptions.
fn takes_an(word: Str) -> Bool {
  if ["uni", "use", "eu", "one"].any(start => word.starts_with(start)) { return false }
  word is "11" | "18" | "hr"
    or ["a", "e", "i", "o", "u", "8", "hour", "hono"].any(start => word.starts_with(start))
}
