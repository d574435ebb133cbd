// Which addresses share a fan or a card in the picture.
import server/scenarios { run_command }
import ../main { header, run_on, with_tool }
import ../picture_reader

// The ways for an address to be unknown. N stands for its number.
table Mystery | row: Str                                      | detail: Str {
  unvisited   | "http://a.org/to/N,2001-01-01,301,/x/N"       | "never captured"
  too_late    | "http://a.org/x/N,2009-01-01,301,"            | "not captured until later"
  no_location | "http://a.org/x/N,2001-01-01,301,"            | "301 with no location ·"
  corrected   | "http://A.org/x/N,2001-01-01,301,//a.org/x/N" | "301 that only corrects a spelling ·"
  broken      | "http://a.org/x/N,2001-01-01,301,http:/x/N"   | "301 with a broken location ·"
}

// There are so many that some have to share a fan.
test "the picture says why each address is unknown, even in a fan" (mysteries: [Mystery; 12])
    with scenarios {
  rows = List.filled_by(mysteries.size, at => mysteries[at].row.replace("N", "{at}"))
  with_tool(() => {
    drawn = run_command("- --on 2005-01-01 --fan-size 2", input: header + rows.join("\n")).stdout
    spots = picture_reader.basins(picture_reader.parse(drawn)).flat_map(basin => basin.spots)
    expect spots.any(spot => spot.shape is :end and spot.tooltip.size > 1)
    for at, mystery in mysteries {
      expect spots.any(
        spot => spot.tooltip.has("http://a.org/x/{at}") and spot.detail.starts_with(mystery.detail)
      )
    }
  })
}

// Each card's count, and the two lines of its heading.
fn cards_of(rows: [Text]) -> List<Text> {
  sheet = picture_reader.parse(run_on(rows.map(row => row[..]), "--on 2012-06-30").stdout)
  picture_reader.basins(sheet).map(basin => "{basin.count}: {basin.title}, {basin.subtitle}")
}

fn login_loops(names: Str) -> List<Text> {
  names.words().list().flat_map(name => [
    "http://a.org/{name},2010-01-01,302,/login?next={name}",
    "http://a.org/login?next={name},2010-01-01,302,/{name}",
  ])
}

test "similar loops are folded, however their names sort" with scenarios {
  with_tool(() => {
    expect cards_of(login_loops("about board events faq {each("help", "news")}"))
      == ["10: 5 × /*, 5 loops of 2 hops"]
    expect cards_of(login_loops("about board events faq news help press shop staff visit"))
      == ["20: 10 × /*, 10 loops of 2 hops"]
  })
}

fn pages(paths: [Text]) -> List<Text> { paths.map(path => "http://a.org{path},2010-01-01,200,") }

test "folders whose names differ by an escaped letter aren't folded" with scenarios {
  with_tool(() => {
    expect cards_of(pages("бвгде".char_list().map(letter => "/{letter}/index.html")))
      == List.filled_by(5, i => "1: /%D0%B{i + 1}/index.html, 200 · 2010-01-01")
  })
}

test "folders whose names differ by a number after an escape are folded" with scenarios {
  folder = each("б", "box%20")
  with_tool(() => {
    expect cards_of(pages(List.filled_by(5, i => "/{folder}{i + 1}/a.html")))
      == ["5: 5 × /*/a.html, 200 · 2010-01-01"]
  })
}
