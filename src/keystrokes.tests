// What a terminal sends for each key, and the keys that lead to each cell.
import extra/tui

pub const up = "\x1b[A"
pub const down = "\x1b[B"
pub const right = "\x1b[C"
pub const left = "\x1b[D"
pub const home = "\x1b[H"
pub const end = "\x1b[F"
pub const page_up = "\x1b[5~"
pub const page_down = "\x1b[6~"
pub const delete = "\x1b[3~"
pub const backspace = "\x7f"
pub const escape = "\x1b"
pub const shift_tab = "\x1b[Z"
pub const ctrl_down = "\x1b[1;5B"
pub const ctrl_c = "\x03"

pub fn pasted(text: Str) -> Text { "\x1b[200~{text}\x1b[201~" }

// The screen's columns and rows count from 0.
pub fn click(column: Int, row: Int) -> Text {
  "\x1b[<0;{column + 1};{row + 1}M\x1b[<0;{column + 1};{row + 1}m"
}

pub fn wheel_down(column: Int, row: Int) -> Text { "\x1b[<65;{column + 1};{row + 1}M" }

// These start from the Price column.
pub const to_promise = right.repeat(2)
pub const to_trial = right.repeat(3)
pub const to_flow = right.repeat(4)

// The rest start from any cell of the weeks' table.
pub const to_price = left.repeat(4)
pub const to_weeks = "\t" + down
pub const to_capacity = "\t" + down.repeat(2)
pub const to_opening_stock = "\t" + down.repeat(3)
pub const to_fee = "\t" + down.repeat(5)
pub const to_last_band = "\t" + end

// Weeks count from 1, as they do on the screen.
pub fn to_week(week: Int) -> Text { home + down.repeat(week - 1) }

pub fn flow_of(week: Int) -> Text { to_week(week) + to_flow }

// Presses r in this week, and moves to the next week's Flow.
pub fn recorded_until(week: Int) -> Text { flow_of(week) + "r" + down }

// Records three weeks that leave the example's cavern empty.
pub const emptied = flow_of(1) + pasted("-35\n-35\n-30")

// These are on the cavern's page.
pub const click_on_capacity = click(29, 5)
pub const wheel_on_capacity = wheel_down(29, 5)

pub const moving_keys: [tui.Key] = [
  :enter,
  :tab,
  :up,
  :down,
  :left,
  :right,
  :home,
  :end,
  :page_up,
  :page_down,
]

pub fn printable_chars() -> List<Char> {
  List.filled_by(95, at => Char(u8(32 + at))) + "ß½–−€٣５😀".char_list()
}

// A test turns each of these into a key of its own choosing.
pub type Keys = List<u8> where 1 <= it.size <= 8

// Entries, a paste, and commands that do and don't need a plan.
pub const changes: List<Text> = [
  "7\r",
  "45\r",
  pasted("60\n1"),
  up,
  down,
  right,
  "d",
  "c",
  "l",
  "r",
  "x",
  "u",
]
