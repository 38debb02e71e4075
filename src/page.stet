// What's sent to a player, and how it's written for their terminal.
import ./drawing { Drawing, Paper }

pub type Block = words(Text) | picture(Drawing)

// Colors by their ANSI numbers: the ink, and then the paper.
table colors(paper: Paper) -> Str {
  :blueprint => "38;5;153;48;5;234"
  :blue      => "38;5;231;48;5;25"
  :overlay   => "38;5;231;48;5;18"
}

// Lines end in CR LF, which suits telnet as well as nc.
pub fn render(blocks: [Block], has_color: Bool) -> Text {
  var lines = List<Text>()
  for block in blocks {
    match block {
      :words(text) => for line in text.lines() { lines.push(line) }
      :picture(sheet) => {
        for row in sheet.rows {
          lines.push(
            if has_color { "  \u{1b}[{colors(sheet.paper)}m{row}\u{1b}[0m" } else { "  {row}" }
          )
        }

        for line in sheet.legend { lines.push("  {line}") }
      }
    }

    lines.push("")
  }

  lines.map(line => "{line}\r\n").join("")
}

test "only a drawing's rows are colored" {
  sheet = Drawing { paper: :blue, rows: ["| E |"], legend: ["E ewe"] }
  blocks: List<Block> = [:words("a\nb"), :picture(sheet)]
  expect render(blocks, false) == "a\r\nb\r\n\r\n  | E |\r\n  E ewe\r\n\r\n"
  expect render(blocks, true).contains("\n  \u{1b}[38;5;231;48;5;25m| E |\u{1b}[0m\r\n  E ewe")
}
