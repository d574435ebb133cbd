// One picture with every kind of card, branch and label, compared byte for byte. If the drawing is
// meant to change, run the test's command in golden/ with `-o site.svg`, and look at the result.
import server/scenarios { CommandResult, run_command, write_file }
import ../main { broken_warning, with_tool }

const site_csv: Str = embed "golden/site.csv"
const site_cdx: Str = embed "golden/site.cdx"
const site_svg: Str = embed "golden/site.svg"

test "a whole picture is drawn just as golden/site.svg has it" with scenarios {
  options = "--on 2012-06-30 --fan-size 2 --gap-years 3 --error-page http://a.org/sorry"
  with_tool(() => {
    write_file("site.csv", site_csv)
    write_file("site.cdx", site_cdx)
    expect run_command("site.csv site.cdx {options}") == CommandResult {
      stdout: site_svg,
      stderr: """
        basins: site.csv: line 16: {broken_warning}
        basins: revisits with no original: 1

        """,
    }
  })
}
