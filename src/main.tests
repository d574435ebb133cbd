// These tests run the real main on a simulated machine. So do those in command/, which has a file
// for each subject, and shares the helpers here.
import server/scenarios { CommandResult, read_file, run_command, write_file }

pub const header = "url,timestamp,status,location\n"
pub const list_header = "url,fate,ends_at,captured,status,location,years_apart"
pub const broken_warning = "the location isn't an address, so it leads to an unknown"

pub const site = """
  url,timestamp,status,location
  http://a.org/old,2001-02-03,301,/new
  http://a.org/new,2004-02-03,200,
  http://a.org/lost,2004-02-03,302,/nowhere
  """

pub const site_list = """
  {list_header}
  http://a.org/lost,unknown,http://a.org/nowhere,2004-02-03,302,http://a.org/nowhere,
  http://a.org/new,page,http://a.org/new,2004-02-03,200,,
  http://a.org/nowhere,unknown,http://a.org/nowhere,,,,
  http://a.org/old,page,http://a.org/new,2001-02-03,301,http://a.org/new,3

  """

pub fn with_tool(scene: fn()) {
  scenarios.run(main, autostart: false, files: [("in", site)], scene)
}

pub fn refusal(exit_code: u8, message: Str) -> CommandResult {
  CommandResult { exit_code, stderr: "basins: {message}\n" }
}

pub fn write_lines(name: Str, lines: [Str]) { write_file(name, "{lines.join("\n")}\n") }

pub fn naming(error_pages: [Str]) -> Text { error_pages.map(url => " --error-page {url}").join("") }

// Pipes the rows in as a CSV file, whose header is line 1.
pub fn run_on(rows: [Str], options: Str) -> CommandResult {
  run_command("- {options}", input: "{header}{rows.join("\n")}\n")
}

pub fn list_of(rows: [Str], day: Str = "2012-06-30", error_pages: [Str] = []) -> CommandResult {
  run_on(rows, "--on {day} --list{naming(error_pages)}")
}

pub fn warnings(lines: [Int]) -> Text {
  lines.map(line => "basins: line {line}: {broken_warning}\n").join("")
}

// A run that prints these rows of the list, and on standard error its warnings and then its notes.
pub fn listed(rows: [Str], broken_lines: [Int] = [], notes: [Str] = []) -> CommandResult {
  CommandResult {
    stdout: "{list_header}\n{rows.join("\n")}\n",
    stderr: warnings(broken_lines) + notes.map(note => "basins: {note}\n").join(""),
  }
}

test "the list is printed or saved, from a file or standard input" with scenarios {
  with_tool(() => {
    expect run_command("in --on 2005-01-01 --list") == CommandResult { stdout: site_list }
    expect run_command("- --on 2005-01-01 --list -o out", input: site) == CommandResult {}
    expect read_file("out") == site_list
  })
}

test "the picture is the default, and its options reach it" with scenarios {
  with_tool(() => {
    drawn = run_command("in --on 2005-01-01").stdout
    expect drawn.starts_with("<svg ") and drawn.contains("Where 4 addresses ended up on 2005-01-01")
    expect drawn.contains(">3 years apart<")
    expect not run_command("in --on 2005-01-01 --gap-years 4").stdout.contains("years apart<")
    expect run_command("in --on 2000-01-01").stdout.count("class='card'") == 4
    expect run_command("in --on 2000-01-01 --fan-size 3").stdout.contains(">3 × /*<")
  })
}

test "bad arguments are refused" with scenarios {
  with_tool(() => {
    expect run_command("in").exit_code == 2
    expect run_command("in --on 2005-01-01 --fan-size 1").exit_code == 2
    expect run_command("in --on 2005-01-01 --gap-years 0").exit_code == 2
    expect run_command("in --on 2005-02-30").exit_code == 2
    expect run_command("x --on 2005-01-01") == refusal(2, "\"x\": no such file or folder")
    expect run_command("in --on 2005-01-01 -o no/out").exit_code == 3
  })
}
