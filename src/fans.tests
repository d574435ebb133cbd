import ./captures { Capture }
import ./helpers { Sample, Site, answer, capture_each_page, capture_on, date, gap_on, redirect }

const day = "2005-01-01"

// Describes each tree by its nodes' patterns and counts. A marked node ends with "!".
fn outline(all: [Capture]) -> List<Text> {
  places = fates.on_day(all, date(day))
  trees(places, Rules { fan_size: 3, gap_years: 2 }).map(
    tree => tree.nodes
      .map(node => {
        name = likeness.pattern(node.members.map(at => places[at].entry.address))
        "{name.trim_prefix("http://a.org")} {node.members.size}{if node.is_marked { "!" } else { "" }}"
      })
      .join(", ")
  )
}

fn redirects(count: Int, from: Str, to: Str, made: Str = day) -> List<Capture> {
  List.filled_by(count, i => redirect(from.replace("N", "{i}"), made, to.replace("N", "{i}")))
}

test "enough similar addresses with one target make a fan" {
  expect outline(redirects(3, "/x/N", "/")) == ["/ 1, /x/* 3"]
  expect outline(redirects(2, "/x/N", "/")) == ["/ 1, /x/0 1, /x/1 1"]
}

test "a fan doesn't hide a marked hop" {
  all = redirects(4, "/x/N", "/", "2003-01-02")
    + [redirect("/x/old", "2003-01-01", "/"), answer("/", day, 200)]
  expect outline(all) == ["/ 1, /x/* 4, /x/old 1!"]
}

test "similar trees are folded together, unless they end differently" {
  all = redirects(4, "/old/N", "/new/N") + [answer("/new/3", day, 404)]
  expect outline(all) == ["/new/* 3, /old/* 3", "/new/3 1, /old/3 1"]
}

test "similar loops are folded into one ring" {
  all = redirects(3, "/x/N", "/y/N") + redirects(3, "/y/N", "/x/N") + [redirect("/z", day, "/y/1")]
  expect outline(all) == ["/x/* 3, /y/* 3, /z 1"]
}

test "an address that drains ten others keeps its name" {
  small = redirects(3, "/old/N", "/new/N")
  expect outline(small + redirects(9, "/x/N", "/new/hub")) == ["/new/* 4, /x/* 9, /old/* 3"]
  expect outline(small + redirects(10, "/x/N", "/new/hub"))
    == ["/new/hub 1, /x/* 10", "/new/* 3, /old/* 3"]
}

test "a loop's member keeps its name if ten others are in the loop or enter it" {
  loops = redirects(3, "/x/N", "/y/N") + redirects(3, "/y/N", "/x/N")
  all = loops + redirects(9, "/in/N", "/x/0") + redirects(9, "/on/N", "/y/0")
  expect outline(all)[0] == "/x/0 1, /y/0 1, /in/* 9, /on/* 9"
}

test "only a crowd is folded by a looser likeness" {
  crowd = "abcdefghi".char_list().map(folder => redirect("/x/{folder}/index", day, "/"))
  expect outline(crowd) == ["/ 1, /x/*/index 9"]
  expect outline(crowd[..8])[0].count("/index 1") == 8
}

fn trap(length: Int) -> List<Capture> {
  List.filled_by(length, i => redirect("/month/{i + 1}", day, "/month/{i}"))
}

test "similar addresses in single file are folded into a chain" {
  expect outline(trap(30) + [redirect("/in", day, "/month/30")])
    == ["/month/0 1, /month/* 30, /in 1"]
  expect outline(trap(2)) == ["/month/0 1, /month/1 1, /month/2 1"]
}

test "a chain stops at a side branch and at a marked hop" {
  expect outline(trap(7) + [redirect("/in", day, "/month/3")])
    == ["/month/0 1, /month/* 3, /month/* 4, /in 1"]
  expect outline(trap(3) + [redirect("/month/4", "2001-01-01", "/month/3")])
    == ["/month/0 1, /month/* 3, /month/4 1!"]
}

// How many other addresses pass through this one, found by following each of them.
fn drained_through(places: [Place], address: Size) -> Int {
  var count = 0
  for start in 0..places.size {
    var here = start
    for _ in places {
      if here == address { break }
      here = places[here].entry.next else break
    }

    if here == address and start != address { count += 1 }
  }

  count
}

fn check_trees(all: [Capture], on: time.Date, rules: Rules) {
  places = fates.on_day(all, on)
  var drawn = List<Size>()
  for tree in trees(places, rules) {
    for at, node in tree.nodes {
      drawn.extend(node.members)
      expect node.members.size == 1 or node.members.size >= rules.fan_size
      expect node.flow == node.members.size + node.feeders.sum(feeder => tree.nodes[feeder].flow)
      fed = tree.nodes.find_where(other => other.feeders.has(at))
      expect (fed is none) == (at < tree.outlet_size)
      onward = tree.nodes[fed else ((at + 1) % tree.outlet_size)]
      for i, member in node.members {
        place = places[member]
        expect place.fate == tree.fate
        if node.form is :fan { expect drained_through(places, member) < 10 }
        expect node.is_marked == ((gap_on(all, place.entry.address, on) else 0) >= rules.gap_years)
        expect capture_on(all, place.entry.address, on)?.status
          == capture_on(all, places[node.members[0]].entry.address, on)?.status
        expect (place.entry.next is none) == (at == 0 and tree.fate != :endless)
        if place.entry.next is some(target) {
          if node.form is :chain and i > 0 {
            expect target == node.members[i - 1]
          } else if onward.form is :chain {
            expect target == onward.members.last()
          } else {
            expect onward.members.has(target)
          }
        }
      }
    }
  }

  expect drawn.sorted() == List.filled_by(places.size, at => at)
}

test "each address is drawn once, with its own fate, mark and target" (samples: List<Sample>) {
  all = samples.map(sample => sample.capture())
  for fan_size in 2..=3 {
    check_trees(all, date(day), Rules { fan_size, gap_years: 2 })
  }
}

test "the trees are true to a site whose every address has been captured" (
  replies: [(helpers.Year, helpers.Reply); 24],
) {
  check_trees(capture_each_page(replies), date("2006-01-01"), Rules { fan_size: 2, gap_years: 3 })
}

test "the trees are true to a site whose folders have moved as a whole" (site: Site) {
  for size in 2..=3 {
    check_trees(site.captures(), date("2005-06-01"), Rules { fan_size: size, gap_years: size - 1 })
  }
}

type Entering = Int where 0 <= it <= 6

test "the trees are true to similar loops, which fold unless they're busy" (
  entering: [Entering; 3],
) {
  for size in 1..=12 {
    var all = List<Capture>()
    for at in 0..size {
      (folder, onward) = ("x".repeat(at + 1), "x".repeat((at + 1) % size + 1))
      all.append(redirects(2, "/{folder}/N", "/{onward}/N"))
      all.append(redirects(entering.get(at) else 0, "/into/{folder}/N", "/{folder}/0"))
    }

    rules = Rules { fan_size: 2, gap_years: 2 }
    check_trees(all, date(day), rules)
    others = size - 1 + entering.first_items(size).sum()
    expect trees(fates.on_day(all, date(day)), rules).size == if others < 10 { 1 } else { 2 }
  }
}

// A member of a loop. Its number begins its folder's name, so it decides how the member sorts, and
// makes no difference to what it's like.
type Two = Int where 0 <= it <= 1
type Digit = Int where 0 <= it <= 9
data Member { number: Digit, section: Two, file_type: Two, status: Two }
type Loop = List<Member> where 1 <= it.size <= 4

fn Member.path(self, of_loop: Int, at: Int) -> Text {
  "/{@number}{["a", "b"][@section]}/{of_loop}-{at}.{["htm", "pdf"][@file_type]}"
}

fn Member.is_like(self, other: Member, way: Likeness) -> Bool {
  @status == other.status
    and (way is :same_site or @section == other.section)
    and (way is not :same_folder or @file_type == other.file_type)
}

fn match_from_some_member(a: [Member], b: [Member], way: Likeness) -> Bool {
  positions = List.filled_by(a.size, at => at)
  a.size == b.size
    and positions.any(start => positions.all(at => a[at].is_like(b[(start + at) % a.size], way)))
}

// For each loop, those that share its card. This never looks at a name.
fn model_cards(loops: [Loop], fan_size: Int) -> List<List<Int>> {
  var cards = List.filled_by(loops.size, at => List.filled(1, at))
  var loose = List.filled_by(loops.size, at => at)
  for way in Likeness.all {
    for at in loose {
      similar = loose.filter(other => match_from_some_member(loops[at], loops[other], way))
      if similar.size >= fan_size { cards[at] = similar }
    }

    loose.retain(at => cards[at].size == 1)
    if loose.size <= 8 { break }
  }

  cards
}

test "loops are folded just when they match hop by hop, whichever members sort first" (
  loops: [Loop; 24],
) {
  var all = List<Capture>(), loop_of = Map<Text, Int>()
  for i, members in loops {
    for at, member in members {
      next = (at + 1) % members.size
      capture = redirect(member.path(i, at), day, members[next].path(i, next))
      all.push(Capture { ..capture, status: 301 + member.status })
      loop_of[capture.address] = i
    }
  }

  places = fates.on_day(all, date(day))
  for fan_size in 2..=5 {
    rules = Rules { fan_size, gap_years: 2 }
    check_trees(all, date(day), rules)
    expected = model_cards(loops, fan_size)
    for tree in trees(places, rules) {
      card = tree.nodes[0].members.map(
        at => loop_of.get(places[at].entry.address) else panic("it's in no loop")
      )
      expect card.sorted() == expected[card[0]]

      // A loop that isn't folded starts from its first address.
      if card.size == 1 {
        expect tree.nodes.all(node => tree.nodes[0].members <= node.members)
      }
    }
  }
}
