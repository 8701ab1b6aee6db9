// Shows a game as lines of text.
import unicode
import ./game { Game }
import ./pitcher { Measure, Pitcher }
import ./position { Crow, Position }

// A larger picture wouldn't fit on a screen, and the table below it has the same facts.
const max_picture_columns = 72
const max_picture_rows = 20

const letters = "abcdefghijklmnopqrstuvwxyz"

pub fn letter(at: Size) -> Text { letters[at..at + 1] }

pub fn sips(count: Int) -> Text { count.with_noun("sip", "sips") }

pub fn draw(game: Game) -> List<Text> {
  position = game.position
  [""] + picture(position) + facts(position) + ["", heap_line(game), score_line(game)]
}

// The rims are level, so that each beak reaches the same row in every pitcher.
fn picture(position: Position) -> List<Text> {
  depth = position.pitchers.map(pitcher => pitcher.height).max() else 0
  columns = position.pitchers.sum(pitcher => 2 * pitcher.width + 4)
  if depth > max_picture_rows or columns > max_picture_columns { return [] }

  var labels = ""
  for at, pitcher in position.pitchers {
    labels += letter(at).pad_start(pitcher.width + 3).pad_end(2 * pitcher.width + 4)
  }

  var lines: List<Text> = [labels.trim_end()]
  for row in 1..=depth + 1 {
    var line = position.pitchers.map(pitcher => "  " + pitcher_row(pitcher, row)).join("")
    for crow in Crow.all {
      if position.rules.body(crow).beak == row { line += "  <- {crow.title} reaches this row" }
    }

    lines.push(line.trim_end())
  }

  lines + [""]
}

// Rows count down from 1 at the rim.
fn pitcher_row(pitcher: Pitcher, row: Int) -> Text {
  if row > pitcher.height + 1 { return " ".repeat(2 * pitcher.width + 2) }
  if row > pitcher.height { return "'{"--".repeat(pitcher.width)}'" }

  var cells = ""
  first = (pitcher.height - row) * pitcher.width
  for cell in first..first + pitcher.width {
    cells += if cell < pitcher.stones {
      "()"
    } else if cell < pitcher.stones + pitcher.water {
      "~~"
    } else {
      "  "
    }
  }

  "|{cells}|"
}

fn facts(position: Position) -> List<Text> {
  var rows: List<List<Text>> = [["Pitcher", "Water", "Room", "Long", "Strong"]]
  for at, pitcher in position.pitchers {
    rows.push([
      letter(at),
      "{pitcher.water}",
      "{pitcher.room()}",
      prospect(pitcher, position.rules.long.beak),
      prospect(pitcher, position.rules.strong.beak),
    ])
  }

  unicode.format_table(rows, [:left, :right, :right]).lines().map(line => copy line)
}

// Says what a beak can drink, or else how much stone would bring it a first sip.
fn prospect(pitcher: Pitcher, beak: Measure) -> Text {
  if pitcher.water == 0 { return "-" }
  if pitcher.reach(beak) > 0 { return "can drink {pitcher.reach(beak)}" }
  "needs {pitcher.shortfall(beak) + 1}"
}

fn heap_line(game: Game) -> Text {
  (heap, lift) = (game.position.heap, game.setup.rules.long.lift)
  groups = [
    (heap.filter(pebble => pebble <= lift), ""),
    (heap.filter(pebble => pebble > lift), " (Strong only)"),
    (game.setup.too_heavy(), " (too heavy for both)"),
  ]

  var parts = List<Text>()
  for (pebbles, note) in groups {
    if not pebbles.sizes.is_empty() {
      parts.push(pebbles.smallest_first().map(size => "{size}").join(" ") + note)
    }
  }

  if parts.is_empty() { "Heap: empty" } else { "Heap: {parts.join(" and ")}" }
}

pub fn score_line(game: Game) -> Text {
  head_start = game.setup.head_start
  scores = Crow.all.map(crow => {
    has_extra = head_start.crow == crow and head_start.sips > 0
    extra = if has_extra { " plus a head start of {head_start.sips}" } else { "" }
    "{crow.title} {game.drunk(crow)}{extra}"
  })

  "Sips: {scores.join(", ")}"
}
