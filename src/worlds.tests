// Generated hierarchies, rosters and drafts, with what each phrase means kept as a plain list of
// values. Nothing here works out a meaning with the program's code.
import ./casebook { Casebook }
import ./fixtures { Speaker, casebook_from }

// A group with no members stands for a value.
pub type Node = value | group(Nodes)
pub type Nodes = List<Node> where it.size <= 4

pub type Number = Int where 0 <= it <= 9

pub table Indent | text: Str {
  one            | " "
  four           | "    "
  tab            | "\t"
  no_break       | "\u{a0}"
}

// A team or a role is picked by its position, which wraps around.
pub data Worker { team: u8, role: u8, years: Number }

pub table EndingWords | text: Str    | is_upward: Bool {
  more                | "or more"    | true
  older               | "or older"   | true
  longer              | "or longer"  | true
  over                | "or over"    | true
  less                | "or less"    | false
  fewer               | "or fewer"   | false
  younger             | "or younger" | false
  under               | "or under"   | false
}

pub type EndingPlace = after_number | after_wording

pub type AmountForm =
  | exactly
  | more_than
  | at_least
  | under
  | at_most
  | about
  | nearly
  | to(Number)
  | either(Number)
  | open(EndingWords, EndingPlace)
  | plus

pub type Topic = team(u8) | role(u8) | band(u8) | years(AmountForm, Number)

pub data Remark { topic: Topic, is_denied: Bool, speaker: Speaker }

pub data Plan {
  teams: (Node, Nodes),
  roles: (Node, Nodes),
  bands: List<(Number?, Number?)>,  // ranges of years, which may overlap
  indent: Indent,
  workers: List<Worker>,
  remarks: List<Remark>,
}

// A phrase, and the cells of one column of the roster that it's true of.
pub data Description { text: Text, column: Size, cells: List<Text> }

pub data Said { speaker: Speaker, text: Text, column: Size, cells: List<Text>, is_denied: Bool }

pub fn Said.is_true_of(self, row: [Text]) -> Bool { @cells.has(row[@column]) != @is_denied }

pub data World {
  book: Casebook,
  rows: List<List<Text>>,
  draft: Text,
  said: List<Said>,
  phrases: List<Description>,
}

// One column of a hierarchy file, as it's written.
type Outline {
  name: Text,
  column: Size,
  text: Text,
  values: List<Text> = [],
  phrases: List<Description> = [],
}

fn Outline.new(name: Str, column: Size, top: (Node, Nodes), indent: Indent) -> Outline {
  var outline = Outline { name, column, text: "[{name}]\n" }
  for node in [top.0] + top.1 { _ = outline.add(node, "", indent) }
  outline
}

// Writes a node's lines, and returns the values in it.
fn Outline.add(edit self, node: Node, margin: Str, indent: Indent) -> List<Text> {
  id = @text.count("\n")
  word = "{@name}{id}"
  var cells = List<Text>()
  if node is :group(members) and not members.is_empty() {
    @text.add("{margin}{word}\n")
    for at, member in members {
      // Neighbors needn't be indented alike, as long as a later one isn't deeper.
      cells.append(@add(member, margin + indent.text.repeat(if at == 0 { 2 } else { 1 }), indent))
    }
  } else {
    @text.add("{margin}Value {id}: {word}\n")
    cells.push("Value {id}")
    @values.push("Value {id}")
  }

  @phrases.push(Description { text: word, column: @column, cells })
  cells
}

const team_column = 0
const role_column = 1
const years_column = 2

fn years_where(is_meant: fn(Int) -> Bool) -> List<Text> {
  List.filled_by(10, years => years).filter(years => is_meant(years)).map(years => "{years}")
}

fn years_phrase(amount: AmountForm, number: Int) -> Description {
  (words, cells) = match amount {
    :to(last) if last > number =>
      ("{number} to {last}", years_where(each => number <= each <= last))
    :either(last) if last > number =>
      ("{number} or {last}", years_where(each => number <= each <= last))
    :exactly | :to(_) | :either(_) => ("{number}", years_where(each => each == number))
    :more_than => ("more than {number}", years_where(each => each > number))
    :at_least => ("at least {number}", years_where(each => each >= number))
    :under => ("under {number}", years_where(each => each < number))
    :at_most => ("at most {number}", years_where(each => each <= number))
    :about => ("about {number}", years_where(each => (each - number).abs() <= 1))
    :nearly => ("nearly {number}", years_where(each => each == number or each == number - 1))
    :plus => ("{number}+", years_where(each => each >= number))
    :open(ending, place) => (
      if place is :after_number { "{number} {ending.text}" } else { "{number}" },
      years_where(each => if ending.is_upward { each >= number } else { each <= number }),
    )
  }

  end = if amount is :open(ending, :after_wording) { " {ending.text}" } else { "" }
  Description { text: "for {words} years{end}", column: years_column, cells }
}

fn years_outline(bands: [(Number?, Number?)]) -> Outline {
  var outline = Outline {
    name: "years",
    column: years_column,
    text: "[years]\n0..9: for # years\n",
  }

  all_bands: List<(Number?, Number?)> = [(none, none)]
  for id, (one, other) in all_bands + bands {
    (low, high) = if (one else 0) <= (other else 9) { (one, other) } else { (other, one) }
    outline.text.add("{low.map(n => "{n}") else ""}..{high.map(n => "{n}") else ""}: band{id}\n")
    cells = years_where(each => (low else each) <= each <= (high else each))
    outline.phrases.push(Description { text: "band{id}", column: years_column, cells })
  }

  outline
}

fn pick<T: Copy>(choices: [T], position: u8) -> T { choices[Int(position) % choices.size] }

pub fn World.new(plan: Plan) -> World {
  teams = Outline("team", team_column, plan.teams, plan.indent)
  roles = Outline("role", role_column, plan.roles, plan.indent)
  years = years_outline(plan.bands)

  // Every value has someone, so that no wrong range goes unseen for lack of people.
  var rows = List<List<Text>>()
  for at in 0..max(max(teams.values.size, roles.values.size), 10) {
    rows.push([
      teams.values[at % teams.values.size],
      roles.values[at % roles.values.size],
      "{at % 10}",
    ])
  }

  for worker in plan.workers {
    rows.push([pick(teams.values, worker.team), pick(roles.values, worker.role), "{worker.years}"])
  }

  var said = List<Said>(), sentences = List<Text>()
  for remark in plan.remarks.first_items(8) {
    phrase = match remark.topic {
      :team(at) => pick(teams.phrases, at)
      :role(at) => pick(roles.phrases, at)
      :band(at) => pick(years.phrases, at)
      :years(amount, number) => years_phrase(amount, number)
    }

    Remark { speaker, is_denied, .. } = remark
    text = if is_denied { "not {phrase.text}" } else { phrase.text }
    said.push(Said { speaker, text, column: phrase.column, cells: phrase.cells, is_denied })
    sentences.push(speaker.tagging(text))
  }

  // The roster's columns are in another order than the hierarchy's.
  lines = rows.map(row => "{row[role_column]},Jo,{row[years_column]},{row[team_column]}\n")
  roster = "role,name,years,team\n" + lines.join("")
  book = casebook_from(teams.text + roles.text + years.text, roster)
  World {
    book,
    rows,
    draft: sentences.join(" "),
    said,
    phrases: teams.phrases + roles.phrases + years.phrases,
  }
}
