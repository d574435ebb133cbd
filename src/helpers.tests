// Short ways for tests to write days and captures.
import time
import ./captures { Capture, Status }

pub fn date(text: Str) -> time.Date { time.Date.parse(text) else panic("not a date") }

pub fn answer(path: Str, day: Str, status: Status) -> Capture {
  Capture { address: "http://a.org{path}", made: date(day).start_of_day(), status }
}

pub fn revisit(path: Str, day: Str) -> Capture {
  Capture { ..answer(path, day, 200), status: none }
}

pub fn redirect(path: Str, day: Str, to: Str) -> Capture {
  Capture { ..answer(path, day, 301), location: :target("http://a.org{to}") }
}

// Few addresses, so that generated captures often form chains, loops and fans.
pub type Page = Int where 0 <= it <= 23
pub type Year = Int where 2001 <= it <= 2006
pub type Reply = found | gone | moved(Page) | moved_somewhere | corrected | moved_badly | revisited
pub data Sample { page: Page, year: Year, reply: Reply }

fn path_of(page: Page) -> Text { "/{["a", "b"][page % 2]}/{page}" }

pub fn Sample.capture(self) -> Capture {
  (path, day) = (path_of(@page), "{@year}-01-01")
  match @reply {
    :found => answer(path, day, 200)
    :gone => answer(path, day, 404)
    :moved(to) => redirect(path, day, path_of(to))
    :moved_somewhere => answer(path, day, 301)
    :corrected => Capture { ..answer(path, day, 301), location: :correction }
    :moved_badly => Capture { ..answer(path, day, 301), location: :broken }
    :revisited => revisit(path, day)
  }
}

// One capture of each page, in order, from its year and its reply.
pub fn capture_each_page(replies: [(Year, Reply)]) -> List<Capture> {
  var all = List<Capture>()
  for page, (year, reply) in replies { all.push(Sample { page, year, reply }.capture()) }
  all
}

// A site whose folders each move as a whole, and then have some pages redirected one by one. Folded
// rings, chains and fans of fans are common in it, and they're rare among Samples.
pub type Folder = a | b | c | d | e | f
pub type Number = Int where 0 <= it <= 3

pub type Move =
  | found
  | gone
  | moved_somewhere
  | page_by_page(Folder)
  | with_another_status(Folder)
  | to_one_page(Folder)
  | in_single_file(Folder)

pub data Change { from: (Folder, Number), to: (Folder, Number), year: Year }
pub type Changes = List<Change> where it.size <= 4
pub data Site { last_page: Number, folders: [(Year, Move); 6], changes: Changes }

fn Folder.path(self, page: Int) -> Text { "/{@name}/{page}" }

pub fn Site.captures(self) -> List<Capture> {
  var all = List<Capture>()
  for at, (year, move) in @folders {
    (folder, day) = (Folder.all[at], "{year}-01-01")
    for page in 0..=@last_page {
      path = folder.path(page)
      all.push(match move {
        :found => answer(path, day, 200)
        :gone => answer(path, day, 404)
        :moved_somewhere => answer(path, day, 301)
        :page_by_page(to) => redirect(path, day, to.path(page))
        :with_another_status(to) => Capture { ..redirect(path, day, to.path(page)), status: 302 }
        :in_single_file(_) if page > 0 => redirect(path, day, folder.path(page - 1))
        :to_one_page(to) | :in_single_file(to) => redirect(path, day, to.path(@last_page))
      })
    }
  }

  for Change { from, to, year } in @changes {
    all.push(redirect(from.0.path(from.1), "{year}-01-02", to.0.path(to.1)))
  }

  all
}

// These two work from the captures alone, and share no code with the program.
pub fn capture_on(all: [Capture], address: Str, day: time.Date) -> Capture? {
  all
    .filter(capture => capture.address == address and capture.made < day.start_of_day() + 24h)
    .sorted_by(
      capture => (
        capture.made,
        capture.status is not none,
        capture.location is not :correction,
        capture.target() != address,
      )
    )
    .last()
}

pub fn gap_on(all: [Capture], address: Str, day: time.Date) -> Int? {
  source = try capture_on(all, address, day)
  target = try capture_on(all, try source.target(), day)
  (yyyymmdd(source) - yyyymmdd(target)).abs() / 10_000
}

fn yyyymmdd(capture: Capture) -> Int {
  day = time.date(capture.made)
  day.year * 10_000 + day.month * 100 + day.day
}
