// Presses keys on the screen with no terminal, and reads back what's drawn.
import extra/term_ui as ui
import extra/tui
import ./app { App }
import ./document { Document }
import ./entries { BandField, Cell, Setting, WeekField }
import ./forecast { Forecast }
import ./model
import ./season { Season, Week }
import ./starting
import ./view
import ./work { Work }

pub data Driver {
  state: view.State,
  session: ui.Session,
  // If this is set, each change is planned before the next key. Otherwise the test plans it.
  plans_at_once: Bool = true,
  screen: Text = "",
  highlighted: Text = "",
}

// The season starts with its plan. Nothing is drawn until the first `press`.
pub fn Driver.new(season: Season, size: (Int, Int) = (80, 24)) -> Driver {
  state = view.State.new(Work.new(season).planned(), Document.new("plan.json"))
  Driver { state, session: ui.Session.new(size, view.theme) }
}

pub fn Driver.press(edit self, keys: Str) {
  @session.send_keys(keys, uses_alt: false)
  frame = @session.render((edit provider) => with ui.View = edit provider {
    view.show(edit @state)
    edit app = @state.app
    if @plans_at_once and not app.work.is_planned() { app.accept_plan(app.work.planned()) }
  })

  (@screen, @highlighted) = (frame.text(), ui.highlighted_text(frame).trim())
}

pub fn Driver.send(edit self, event: tui.Event) {
  @session.send_event(event)
  @press("")
}

pub fn Driver.resize(edit self, size: (Int, Int)) {
  @session = ui.Session.new(size, view.theme)
  @press("")
}

pub fn Driver.app(self) -> edit App { @state.app }

pub fn Driver.season(self) -> read Season { @app().season() }

pub fn Driver.forecast(self) -> read Forecast {
  @app().work.forecast else panic("it has been planned")
}

pub fn Driver.records(self) -> List<Int> { model.recorded_flows(@season()) }

pub fn Driver.has_quit(self) -> Bool { @session.has_quit() }

pub fn Driver.below_title(self) -> Str { @screen.cut('\n').1 else "" }

// Whether the screen has these words, however they're spaced or wrapped.
pub fn Driver.says(self, text: Str) -> Bool { @screen.words().list().join(" ").contains(text) }

// Whether some line has just these words, apart from the scrollbar.
pub fn Driver.has_line(self, text: Str) -> Bool {
  @screen.lines().any(line => {
    line.words().filter(word => word is not "│" | "┃").map(word => Text(word)).join(" ") == text
  })
}

// Returns a week's row from Trial to Close, with one space between its cells.
pub fn Driver.row(self, week: Int) -> Text {
  lines = @screen.lines()
  header = lines.first_where(line => line.contains("Wk ")) else panic("there's no header")
  line = lines.first_where(line => line.words().first() == "{week}") else panic("it isn't shown")
  from = header.find_bytes("Trial") else panic("there's no Trial")
  to = header.find_bytes("Stock") else panic("there's no gauge")
  line.char_list()[from..to].map(char => "{char}").join("").words().list().join(" ")
}

pub fn three_weeks() -> Season {
  weeks = [Week { price: 20 }, Week { price: 25 }, Week { price: 30.50, promise: 8 }]
  model.two_bands(weeks, opening_stock: 45)
}

pub fn example() -> Season { starting.example(model.monday) }

pub fn typing(keys: Str, season: Season = three_weeks(), columns: Size = 80) -> Driver {
  var driver = Driver.new(season, (columns, 24))
  driver.press(keys)
  driver
}

pub fn weeks_after(keys: Str) -> List<Week> { typing(keys).season().weeks }

// Has something for each command to change: a locked week, a second band and a change to undo.
pub fn in_use(cell: Cell) -> Driver {
  var driver = typing("l")
  driver.app().click(:cell(cell))
  driver
}

pub fn every_kind_of_cell() -> List<Cell> {
  WeekField.all.map(field => Cell.week(1, field))
    + Setting.all.map(setting => Cell.setting(setting))
    + BandField.all.map(field => Cell.band(1, field))
}
