// Short ways for tests to write days and captures.
import time
import ./captures { Capture, Status }

pub fn date(text: Str) -> time.Date { time.Date.parse(text) else panic("not a date") }

pub fn answer(path: Str, day: Str, status: Status) -> Capture {
  Capture { address: "http://a.org{path}", made: date(day).start_of_day(), status }
}

pub fn redirect(path: Str, day: Str, to: Str) -> Capture {
  Capture { ..answer(path, day, 301), target: "http://a.org{to}" }
}

// Few addresses, so that generated captures often form chains, loops and fans.
pub type Page = Int where 0 <= it <= 23
pub type Year = Int where 2001 <= it <= 2006
pub type Reply = found | gone | moved(Page) | moved_somewhere
pub data Sample { page: Page, year: Year, reply: Reply }

fn path_of(page: Page) -> Text { "/{["a", "b"][page % 2]}/{page}" }

pub fn Sample.capture(self) -> Capture {
  (path, day) = (path_of(@page), "{@year}-01-01")
  match @reply {
    :found => answer(path, day, 200)
    :gone => answer(path, day, 404)
    :moved(to) => redirect(path, day, path_of(to))
    :moved_somewhere => answer(path, day, 301)
  }
}
